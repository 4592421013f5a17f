// The list of streets to choose from.
import icons { Icon }
import time { Date }
import ./cupboard
import ./current
import ./friends { Listing }
import ./kept
import ./panel_frame { PanelFrame }
import ./panels
import ./progress
import ./round { Venue }
import ./stars { StarRow }
import ./town
import ./wording { quotes_of }

var in_progress = Map<Venue, Int>()
var from_friends: List<Listing> = []

fn refresh() {
  @in_progress = kept.in_progress()
  @from_friends = friends.listed()
}

pub view StreetMap() {
  var today = time.date(Clock.now() + 1m * Window.utc_offset_minutes())
  live other_tabs = cupboard.watch(on.outside_change: refresh())

  task follow_street {
    restart on current.round.venue

    refresh()
  }

  won = town.numbers.sum(number => progress.stars_at(:town(number)))

  <PanelFrame title="The streets">
    <StreetLink venue={:daily(@today)} name="Today’s market" detail="A new dispute every day"/>
    <OtherMarkets today={@today}/>
    <p id="total">"You have {won} of the town’s {town.streets.size * 3} stars."</p>
    <div class="streets">
      for index, street in town.streets key index {
        <StreetLink
          venue={:town(index + 1)}
          name="{index + 1}. {street.name}"
          detail={street.garbled.replace("/", " · ")}
        />
      }
    </div>
    <FromFriends/>
  </PanelFrame>
}

view OtherMarkets(today: Date) {
  dates = @in_progress.keys()
    .filter_map(venue => if venue is :daily(date) and date != today { date } else { none })

  if not dates.is_empty() {
    <div id="markets" class="streets">
      for date in dates.sorted().reversed() key date {
        <StreetLink venue={:daily(date)} name="Market, {date}" detail="Another day’s dispute"/>
      }
    </div>
  }
}

view FromFriends() {
  <section id="friends" aria-label="From friends" tabindex="-1">
    <h4>"From friends"</h4>
    if @from_friends.is_empty() {
      <p class="muted">
        "The last {friends.max_listed} streets that friends send you will be listed here."
      </p>
    } else {
      <ul class="streets">
        for listing in @from_friends { <FriendsStreet listing={listing}/> }
      </ul>
    }
  </section>
}

view FriendsStreet(listing: Listing) {
  venue = Venue.friend(listing.code)
  name = quotes_of(listing.glimpse.letters).join(" · ")
  secrecy = if listing.glimpse.is_secret { ", and the wording is a secret" } else { "" }

  <li>
    <StreetLink venue={venue} name={name} detail="Par {listing.par}{secrecy}"/>
    if venue != current.round.venue {
      <button
        class="ghost icon"
        aria-label="Remove {name}"
        on.click={
          friends.remove(listing.code)
          refresh()
        }
      >
        <Icon name={icons.trash_2}/>
      </button>
    }
  </li>
}

view StreetLink(venue: Venue, name: Str, detail: Str) {
  <a
    href="#{venue.fragment()}"
    aria-current={if current.round.venue == venue { "page" }}
    on.click={panels.close()}
  >
    <strong class="as-painted">{name}</strong>
    <small>{detail}</small>
    <span class="standing">
      <StarRow count={progress.stars_at(venue)}/>
      if @in_progress.get(venue) is some(walkouts) {
        <span class="progress">"In progress, {walkouts.with_noun("walkout", "walkouts")}"</span>
      }
    </span>
  </a>
}
