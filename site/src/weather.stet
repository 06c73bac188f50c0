// The rain, which raises the water and sets the colony adrift again.
import shading { mix }
import ./ants { Ants, step_seconds }
import ./brood
import ./grips { ant_count }
import ./river
import ./tower { Tower }

// How long a finished tower is left in peace, and how long an unfinished one is.
const respite_seconds: F32 = 24
const longest_stay: F32 = 170

// Neither time begins while any ant is farther than this from the tower.
const straggling: F32 = 100

const shower_seconds: F32 = 14
const rising_speed: F32 = 1.3
const ebbing_speed: F32 = 0.9

// `level` is the height of the water, and `gloom` eases from 0 to 1 as the rain sets in.
pub type Weather {
  pub readonly level: F32 = 0,
  pub readonly gloom: F32 = 0,
  seconds_of_rain: F32? = none,
  seconds_gathered: F32 = 0,
  seconds_settled: F32 = 0,
}

pub fn Weather.new() -> Weather { Weather {} }

pub fn Weather.is_raining(self) -> Bool { @seconds_of_rain is not none }

// The ants don't trust a bank until the flood has mostly gone down.
pub fn Weather.allows_landing(self) -> Bool { not @is_raining() and @level < 5 }

pub fn Weather.start_rain(edit self) { @seconds_of_rain = @seconds_of_rain else 0 }

pub fn Weather.step(edit self, ants: Ants, tower: Tower?) {
  is_gathered = tower is some(standing)
    and ants.bodies.all(body => (body.at - standing.foot).length() < straggling)
  is_settled = is_gathered and ants.census.ashore == ant_count
  @seconds_gathered = if is_gathered { @seconds_gathered + step_seconds } else { 0 }
  @seconds_settled = if is_settled { @seconds_settled + step_seconds } else { 0 }
  if @seconds_settled > respite_seconds or @seconds_gathered > longest_stay { @start_rain() }
  @gloom = mix(@gloom, if @is_raining() { 1 } else { 0 }, step_seconds * 0.6)

  seconds = @seconds_of_rain else {
    @level = max(@level - ebbing_speed * step_seconds, 0)
    return
  }

  // It rains until the tower has gone.
  @seconds_of_rain = if seconds > shower_seconds and tower is none {
    none
  } else {
    seconds + step_seconds
  }

  if @level < crest(ants, tower) { @level += rising_speed * @gloom * step_seconds }
}

// How high the water may rise for now. Young can't save themselves, so it waits for the last of
// them to be picked up.
fn crest(ants: Ants, tower: Tower?) -> F32 {
  var highest = if tower is some(standing) { standing.ground_height + 9 } else { 9 }
  for young, cradle in ants.colony.young {
    if cradle is :on_land(_) {
      highest = min(highest, river.height(brood.place_of(ants, young)) - 1)
    }
  }

  highest
}
