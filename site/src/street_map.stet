// The list of streets to choose from.
import time
import ./panel_frame { PanelFrame }
import ./panels
import ./play
import ./progress
import ./round { Venue }
import ./stars { StarRow }
import ./town

pub view StreetMap() {
  var today = time.date(Clock.now() + 1m * Window.utc_offset_minutes())

  won = town.numbers.sum(number => progress.stars_at(:town(number)))

  <PanelFrame title="The streets">
    <StreetLink venue={:daily(@today)} name="Today’s market" detail="A new dispute every day"/>
    <p id="total">"You have {won} of the town’s {town.streets.size * 3} stars."</p>
    <div class="streets">
      for index, street in town.streets key index {
        <StreetLink
          venue={:town(index + 1)}
          name="{index + 1}. {street.name}"
          detail={street.garbled.replace("/", " · ")}
        />
      }
    </div>
  </PanelFrame>
}

view StreetLink(venue: Venue, name: Str, detail: Str) {
  <a
    href="#{venue.fragment()}"
    aria-current={if play.round.venue == venue { "page" }}
    on.click={panels.close()}
  >
    <strong>{name}</strong>
    <small>{detail}</small>
    <StarRow count={progress.stars_at(venue)}/>
  </a>
}
