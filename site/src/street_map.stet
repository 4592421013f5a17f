// The list of streets to choose from.
import icons { Icon }
import time { Date }
import ./cupboard
import ./current
import ./friends { Listing }
import ./kept
import ./panel_frame { PanelFrame }
import ./panels
import ./progress
import ./quote { Quote, Quoted }
import ./round { Venue }
import ./spelling { signs_of }
import ./stars { StarRow }
import ./town

var in_progress = Map<Venue, Int>()
var from_friends: List<Listing> = []

fn refresh() {
  @in_progress = kept.in_progress()
  @from_friends = friends.listed()
}

pub view StreetMap() {
  var today = time.date(Clock.now() + 1m * Window.utc_offset_minutes())
  live other_tabs = cupboard.watch(on.outside_change: refresh())

  task follow_street {
    restart on current.round.venue

    refresh()
  }

  won = town.numbers.sum(number => progress.stars_at(:town(number)))

  <PanelFrame title="The streets">
    <StreetLink venue={:daily(@today)} detail="A new dispute every day">
      "Today’s market"
    </StreetLink>
    <OtherMarkets today={@today}/>
    <p id="total">"You have {won} of the town’s {town.streets.size * 3} stars."</p>
    <div class="streets">
      for index, street in town.streets key index {
        <StreetLink venue={:town(index + 1)} detail={street.garbled.replace("/", " · ")}>
          "{index + 1}. {street.name}"
        </StreetLink>
      }
    </div>
    <FromFriends/>
  </PanelFrame>
}

view OtherMarkets(today: Date) {
  dates = @in_progress.keys()
    .filter_map(venue => if venue is :daily(date) and date != today { date } else { none })

  if not dates.is_empty() {
    <div id="markets" class="streets">
      for date in dates.sorted().reversed() key date {
        <StreetLink venue={:daily(date)} detail="Another day’s dispute">
          "Market, {date}"
        </StreetLink>
      }
    </div>
  }
}

view FromFriends() {
  <section id="friends" aria-label="From friends" tabindex="-1">
    <h4>"From friends"</h4>
    if @from_friends.is_empty() {
      <p class="muted">
        "The last {friends.max_listed} streets that friends send you will be listed here."
      </p>
    } else {
      <ul class="streets">
        for listing in @from_friends { <FriendsStreet listing={listing}/> }
      </ul>
    }
  </section>
}

view FriendsStreet(listing: Listing) {
  venue = Venue.friend(listing.code)
  name = Quote(signs_of(listing.glimpse.letters))
  secrecy = if listing.glimpse.is_secret { ", and the wording is a secret" } else { "" }

  <li>
    <StreetLink venue={venue} detail="Par {listing.par}{secrecy}">
      <Quoted quote={name}/>
    </StreetLink>
    if venue != current.round.venue {
      <button
        class="ghost icon"
        aria-label="Remove {name.text}"
        on.click={
          friends.remove(listing.code)
          refresh()
        }
      >
        <Icon name={icons.trash_2}/>
      </button>
    }
  </li>
}

// `children` is the street's name.
view StreetLink(venue: Venue, detail: Str, children: view()) {
  <a
    href="#{venue.fragment()}"
    aria-current={if current.round.venue == venue { "page" }}
    on.click={panels.close()}
  >
    <strong>children()</strong>
    <small>{detail}</small>
    <span class="standing">
      <StarRow count={progress.stars_at(venue)}/>
      if @in_progress.get(venue) is some(walkouts) {
        <span class="progress">"In progress, {walkouts.with_noun("walkout", "walkouts")}"</span>
      }
    </span>
  </a>
}
