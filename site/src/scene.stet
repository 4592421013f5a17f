// The whole picture of a street.
import ./backdrop { Backdrop, PicketPost, Sky }
import ./bunting { Bunting }
import ./cast { at_rest }
import ./current
import ./customer { Customer }
import ./marching
import ./remarks { describe, disclosed, quotes_of }
import ./figure { Figure }
import ./layout { Layout }
import ./play
import ./preview { Preview }
import ./shop { Shop }
import ./street { Street }

const paints = 5

// A window lower than this, such as a phone on its side, has no room for scenery.
const low_window = 520

var window_size = Window.size()

task follow_window {
  loop {
    await Window.wait_for(["resize"])
    @window_size = Window.size()
  }
}

pub view Scene(street: Street, goal: [Char], is_secret: Bool) {
  live layout = Layout(goal, street.pickets.size, @window_size.0 < @window_size.1)
  live top = if @window_size.1 <= low_window { @layout.above_signs() } else { 0.0 }
  live signs = quotes_of(street.letters)
  live goals = quotes_of(goal)
  live actors = match marching.march {
    some(march) => march.actors(marching.march_time, goal, @layout)
    none => at_rest(street, goal, @layout)
  }

  <svg
    class="scene"
    viewBox="0 {@top} {@layout.width} {@layout.height - @top}"
    preserveAspectRatio="xMidYMax meet"
    role="img"
    aria-label={describe(street, goal, is_secret)}
  >
    <Sky width={@layout.width}/>
    <Backdrop layout={@layout}/>
    for lot in @layout.lots {
      (sign, wanted) = (@signs[lot.number], @goals[lot.number])
      paint = (goal.size + lot.number) % paints
      <Shop
        lot={lot}
        wording={disclosed(sign, wanted, is_secret)}
        paint={paint}
        is_open={sign == wanted}
        has_upstairs={not @layout.is_narrow}
      />
      <Customer lot={lot} sign={sign} goal={wanted} look={paint} is_secret={is_secret}/>
    }
    if current.is_celebrating { <Bunting layout={@layout}/> }
    <PicketPost layout={@layout}/>
    for actor in @actors {
      <Figure
        actor={actor}
        on.pointerenter={if actor.is_on_sign() { play.preview(actor.vowel) }}
        on.pointerleave={play.preview(none)}
        on.click={if actor.is_on_sign() { play.carry_out(:call_out(actor.vowel)) }}
      />
    }
    if marching.march is none
        and marching.previewed is some(vowel)
        and current.game.can_call(vowel) {
      <Preview street={street} vowel={vowel} layout={@layout}/>
    }
  </svg>
}
