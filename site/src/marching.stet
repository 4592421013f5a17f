// The march that's under way, and the vowel that's being previewed. They only show the game, which
// has already changed by the time that a march sets off.
import ./march { March }
import ./street { Vowel }
import ./voices

const rewind_speed = -2.5

pub var march: March? = none
pub var march_time = 0.0
pub var previewed: Vowel? = none

pub fn preview(vowel: Vowel?) { @previewed = vowel }

pub fn set_off(walkout: March) {
  act_out(walkout, 1.0)
  voices.accompany(walkout)
}

pub fn rewind(walkout: March) { act_out(walkout, rewind_speed) }

pub fn stand_still() {
  act_out.stop()
  @march = none
  @previewed = none
}

action act_out(next: March, speed: F64) {
  restart if running

  // A march that's undone halfway turns round where it is.
  if @march != next {
    @march_time = if speed > 0.0 { 0.0 } else { next.duration() }
  }

  @march = next
  @previewed = none
  if not Window.matches_media("(prefers-reduced-motion: reduce)") {
    var last_frame = await Window.next_frame()
    while 0.0 <= @march_time <= next.duration() {
      now = await Window.next_frame()
      @march_time += speed * (now - last_frame) / 1000.0
      last_frame = now
    }
  }

  @march = none
}
