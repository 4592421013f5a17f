// The list of streets to choose from.
import storage
import time { Date }
import ./cupboard
import ./kept
import ./panel_frame { PanelFrame }
import ./panels
import ./play
import ./progress
import ./round { Venue }
import ./stars { StarRow }
import ./town

var in_progress = Map<Venue, Int>()

fn refresh() { @in_progress = kept.in_progress() }

pub view StreetMap() {
  var today = time.date(Clock.now() + 1m * Window.utc_offset_minutes())
  live other_tabs = storage.watch(cupboard.prefix, on.outside_change: refresh())

  task follow_street {
    restart on play.round.venue

    refresh()
  }

  won = town.numbers.sum(number => progress.stars_at(:town(number)))

  <PanelFrame title="The streets">
    <StreetLink venue={:daily(@today)} name="Today’s market" detail="A new dispute every day"/>
    <OtherMarkets today={@today}/>
    <p id="total">"You have {won} of the town’s {town.streets.size * 3} stars."</p>
    <div class="streets">
      for index, street in town.streets key index {
        <StreetLink
          venue={:town(index + 1)}
          name="{index + 1}. {street.name}"
          detail={street.garbled.replace("/", " · ")}
        />
      }
    </div>
  </PanelFrame>
}

view OtherMarkets(today: Date) {
  dates = @in_progress.keys()
    .filter_map(venue => if venue is :daily(date) and date != today { date } else { none })

  if not dates.is_empty() {
    <div id="markets" class="streets">
      for date in dates.sorted().reversed() key date {
        <StreetLink venue={:daily(date)} name="Market, {date}" detail="Another day’s dispute"/>
      }
    </div>
  }
}

view StreetLink(venue: Venue, name: Str, detail: Str) {
  <a
    href="#{venue.fragment()}"
    aria-current={if play.round.venue == venue { "page" }}
    on.click={panels.close()}
  >
    <strong>{name}</strong>
    <small>{detail}</small>
    <span class="standing">
      <StarRow count={progress.stars_at(venue)}/>
      if @in_progress.get(venue) is some(walkouts) {
        <span class="progress">"In progress, {walkouts.with_noun("walkout", "walkouts")}"</span>
      }
    </span>
  </a>
}
