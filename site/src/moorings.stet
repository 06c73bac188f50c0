// The ants of the hull that have caught hold of land, and the way that the raft empties past them.
import shading { Vec2 }
import ./ants { Ants, step_seconds }
import ./brood
import ./deck
import ./grips { AntId, ant_count }
import ./holds { Hold, add_if_clear, can_hold, trail_to }
import ./islets { Islets }
import ./river
import ./stems { Stems }
import ./trail { Trail }
import ./treadmill

// The part of the raft that's this many grips from land counts as its bridge.
const bridge_steps = 16

// A stem that's slower than this isn't towing the raft.
const resting_speed: F32 = 0.3

// An ant lets go rather than be held this far above the water, by a stem or as the flood goes down.
const highest_hold: F32 = 1

// An ant that's holding on waits this many seconds for another to cross it.
const longest_wait: F32 = 8

// `way_ashore` leads to the nearest hold. `seconds_unused` is how long the raft has held on with no
// ant landing, and `ashore` is how many had landed a step ago.
pub type Moorings {
  pub readonly holds: List<Hold> = [],
  pub readonly way_ashore: Trail = Trail.nowhere(),
  seconds_unused: F32 = 0,
  ashore: Int = 0,
}

pub fn Moorings.new() -> Moorings { Moorings {} }

pub fn Moorings.has_hold_on(self, stem: Int) -> Bool { @holds.any(hold => hold.stem == stem) }

pub fn Moorings.keep_time(edit self, ants: Ants) {
  has_landed_one = ants.census.ashore > replace(edit @ashore, ants.census.ashore)
  @seconds_unused = if has_landed_one or @holds.is_empty() {
    0
  } else {
    @seconds_unused + step_seconds
  }
}

// Ants of the hull take hold of any bank or stem that they touch, if it leads to a welcome landing.
pub fn Moorings.look_for_land(
  edit self,
  ants: Ants,
  stems: Stems,
  level: F32,
  is_welcome: fn(Vec2) -> Bool,
) {
  for hold in replace(edit @holds, []) {
    if can_hold(ants, hold.ant) and hold.landing(stems) is some(at) and is_welcome(at) {
      @add(ants, hold, level)
    }
  }

  for ant in 0..ant_count {
    if not can_hold(ants, ant) or ants.colony.grips.of(ant).size > 5 { continue }
    at = ants.bodies[ant].at
    if river.height(at) > level - 0.7 and is_welcome(at) { @add(ants, Hold { ant, at }, level) }
  }

  for stem in stems.sound() {
    for ant in ants.hull.near(stem.tip(), 1.7) {
      hold = Hold { ant, at: ants.bodies[ant].at - stem.tip(), stem: stem.id }
      if can_hold(ants, ant) and is_welcome(stem.root) and not hold.slips(stems) {
        @add(ants, hold, level)
      }
    }
  }

  // An arm that caught the bank in passing would tear the raft from a stem that's towing it.
  if @holds.any(hold => hold.velocity(stems).length() > resting_speed) {
    @holds.retain(hold => hold.stem is not none)
  }

  @way_ashore = trail_to(@holds, ants)
}

fn Moorings.add(edit self, ants: Ants, hold: Hold, level: F32) {
  if river.height(ants.bodies[hold.ant].at) > level + highest_hold { return }
  add_if_clear(edit @holds, hold, ants)
}

pub fn Moorings.pin(edit self, edit ants: Ants, stems: Stems, islets: Islets) {
  if @holds.any(hold => hold.is_lost(stems, islets)) {
    @holds.retain(hold => not hold.is_lost(stems, islets))
    @way_ashore = trail_to(@holds, ants)  // Or else riders would leap for a hold that's far off.
  }

  // An ant that has been dazed hangs on until the next look for land.
  for hold in @holds {
    if ants.is_hull(hold.ant) { hold.pin(edit ants, stems) }
  }
}

// The velocity at which the raft is being drawn along, on average over its holds.
pub fn Moorings.tow(self, stems: Stems) -> Vec2 {
  var sum = Vec2.zero()
  for hold in @holds { sum += hold.velocity(stems) }
  sum / F32(max(@holds.size, 1))
}

// Takes a rider one step toward land, with any young that it passes. Once it's near enough to step
// off, this returns the hold to do that by.
pub fn Moorings.usher(self, edit ants: Ants, ant: AntId, host: AntId) -> Hold? {
  if ants.colony.young_on(host) is some(young) { _ = brood.lift(edit ants, ant, young) }
  if @way_ashore.steps[host] <= 1 {
    return @holds.min_by(hold => ants.offset(host, hold.ant).length())
  }

  // Where the bridge is jammed, riders step down and widen it.
  is_jammed = ants.colony.support(host) <= 1 and @way_ashore.steps[host] < bridge_steps
  if is_jammed and ants.roll() < 0.03 and ants.colony.carried_by(ant) is none {
    way = ants.any_direction()
    if deck.join_edge(edit ants, ant, host, way) { return none }
  }

  deck.follow(edit ants, ant, host, @way_ashore)
  none
}

// The raft is taken apart from its far end, so that nobody's way ashore is cut.
pub fn Moorings.dismantle(self, edit ants: Ants) {
  if ants.census.riding > ants.census.hull * 5 / 4 + 10 { return }  // The deck is crowded enough.

  var farthest: AntId? = none, most_steps: F32 = 0
  for ant in 0..ant_count {
    if not ants.is_hull(ant) or @way_ashore.steps[ant] == 0 { continue }
    if not @way_ashore.ends_at(ant, ants.colony.grips) { continue }
    if not treadmill.can_climb(ants, ant, lifts_young: true) { continue }

    steps = F32(@way_ashore.steps[ant]) + ants.roll() * 2
    if steps > most_steps { (farthest, most_steps) = (ant, steps) }
  }

  ant = farthest else return
  brood.lift_own(edit ants, ant)
  _ = treadmill.climb_up(edit ants, ant)
}

// An ant that's holding on lets go of the hull last of all, when nobody is left to cross it, or
// when nobody has for a long while. The ant behind it then takes its place.
pub fn Moorings.release_one(self, edit ants: Ants) -> Hold? {
  for hold in @holds {
    is_needed =
      @seconds_unused < longest_wait and not @way_ashore.ends_at(hold.ant, ants.colony.grips)
    if not ants.is_hull(hold.ant) or is_needed { continue }

    brood.lift_own(edit ants, hold.ant)
    if ants.leave_hull(hold.ant) { return hold }
  }

  none
}
