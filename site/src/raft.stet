// What the colony does afloat. This ties together the hull, the riders, the arms and the moorings.
import shading { Vec2 }
import ./ants { Ants, step_seconds }
import ./arms { Arms }
import ./brood
import ./deck
import ./flow { Flow }
import ./grips { AntId, ant_count }
import ./hull
import ./moorings { Moorings }
import ./river
import ./shore { Shore }
import ./swimmers
import ./trail { Trail }
import ./treadmill
import ./weather { Weather }

// Once there's a tower, the raft only lands this near to it.
const landing_range: F32 = 34

// `heart` is the trail to `center`, which is the middle of the hull.
pub type Raft {
  pub readonly center: Vec2,
  pub readonly heart: Trail = Trail.nowhere(),
  pub readonly arms: Arms = Arms(),
  pub readonly moorings: Moorings = Moorings(),
  seconds_adrift: F32 = 0,
}

pub fn Raft.new(center: Vec2) -> Raft { Raft { center } }

pub fn Raft.is_moored(self) -> Bool { not @moorings.holds.is_empty() }

// How many ants of the hull are cut off from the middle of the raft.
pub fn Raft.strays(self, ants: Ants) -> Int {
  ants.census.hull - @heart.steps.count(steps => steps != trail.out_of_reach)
}

pub fn Raft.step(edit self, edit ants: Ants, edit shore: Shore, flow: Flow, weather: Weather) {
  (foot, level) = (shore.tower?.foot, weather.level)
  @seconds_adrift = if foot is none and weather.allows_landing() {
    @seconds_adrift + step_seconds
  } else {
    0
  }

  // The slower jobs take turns.
  match ants.steps % 6 {
    1 => @find_heart(ants)
    2 => @moorings.look_for_land(
      ants,
      level,
      at => weather.allows_landing() and (at - (foot else at)).length() < landing_range,
    )
    4 => @tend_arms(edit ants, foot is none and not @is_moored())
    else => {}
  }

  for ant in 0..ant_count {
    if not ants.is_turn_of(ant, 6) or ants.colony.roles[ant] is not :hull | :swimming { continue }
    ants.bodies[ant].water = @water_under(ants, ant, flow, foot, level)
    is_aground = not ants.is_hull(ant) and river.height(ants.bodies[ant].at) > level
    if is_aground and foot is not none and not weather.is_raining() {
      shore.receive(edit ants, ant, level)
    }
  }

  hull.step(edit ants)
  @moorings.pin(edit ants)
  swimmers.step(edit ants, foot else @center)
  deck.step(
    edit ants,
    @moorings.way_ashore,
    (edit all, ant, host) => @direct(edit all, edit shore, ant, host, level),
  )
  @reshape(edit ants, edit shore, level)
}

pub fn Raft.find_heart(edit self, ants: Ants) {
  @center = ants.hull_center() else @center
  middle: List<AntId> = if ants.nearest_hull(@center) is some(ant) { [ant] } else { [] }
  @heart = Trail.to(middle, ants.colony.grips)
}

// The longer the raft drifts, the farther it reaches.
fn Raft.tend_arms(edit self, edit ants: Ants, is_searching: Bool) {
  if not is_searching { return @arms.give_up() }
  @arms.tend(edit ants, @center, min(29 + @seconds_adrift * 0.25, 50))
}

// The velocity that the water gives an ant, with the paddling of its part of the raft added in.
fn Raft.water_under(
  self,
  ants: Ants,
  ant: AntId,
  flow: Flow,
  tower_foot: Vec2?,
  level: F32,
) -> Vec2 {
  at = ants.bodies[ant].at
  if river.height(at) > level { return river.landward(at) * -3 }

  is_moored = @moorings.way_ashore.reaches(ant)
  current = river.current(at) * (if is_moored or tower_foot is not none { 0.2 } else { 1 })
  is_lost =
    ants.is_hull(ant) and not is_moored and (tower_foot is not none or not @heart.reaches(ant))
  paddling = if is_lost {
    ((tower_foot else @center) - at).normalize_or_zero() * 1.6
  } else {
    Vec2.zero()
  }

  // High water sweeps the raft off the drowned bank.
  sweep = river.landward(at) * (if tower_foot is none { level * -0.1 } else { 0 })
  current + flow.stirred(at) + sweep + paddling
}

// Chooses what a rider does next.
fn Raft.direct(self, edit ants: Ants, edit shore: Shore, ant: AntId, host: AntId, level: F32) {
  if @moorings.way_ashore.reaches(host) {
    if @moorings.usher(edit ants, ant, host) is not none { shore.receive(edit ants, ant, level) }
    return
  }

  if brood.nurse(edit ants, ant, host, @heart) or @arms.guide(edit ants, ant, host) { return }

  // Idle ants keep off the arms, which leaves the way clear for scouts.
  if @heart.reaches(host) and @heart.steps[host] > 19 {
    deck.follow(edit ants, ant, host, @heart)
  } else {
    deck.wander(edit ants, ant, host)
  }
}

fn Raft.reshape(self, edit ants: Ants, edit shore: Shore, level: F32) {
  if not @is_moored() { return treadmill.step(edit ants, @heart, @arms) }

  if ants.steps % 2 == 0 { @moorings.dismantle(edit ants) }
  if ants.steps % 6 == 2 and @moorings.release_one(edit ants) is some(hold) {
    shore.receive(edit ants, hold.ant, level)
  }
}
