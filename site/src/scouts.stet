// False hope. An arm holds a stone while a few scouts look it over, and then the raft lets go.
import shading { Vec2 }
import ./ants { Ants, step_seconds }
import ./deck
import ./grips { AntId, ant_count }
import ./holds { Hold, add_if_clear, can_hold, trail_to }
import ./islets { Islet, Islets }
import ./shore { Shore }
import ./stems { Stems }
import ./trail { Trail }

// Scouts climb up for this many seconds, and are called back a little later. The raft lets go as
// soon as they're all down, and never waits past `longest_hold`.
const climbing_seconds: F32 = 5
const looking_seconds: F32 = 6
const longest_hold: F32 = 11

// `trail` leads to the holds. `called` are the riders on their way there, and `climbed` is how many
// have gone up.
pub type Visit {
  pub readonly islet: Islet,
  holds: List<Hold> = [],
  trail: Trail = Trail.nowhere(),
  called: List<AntId> = [],
  climbed: Int = 0,
  seconds: F32 = 0,
}

// `tried` has the ids of the stones that have been held or passed over in this search.
pub type Scouts { pub readonly visit: Visit? = none, tried: List<Int> = [] }

pub fn Scouts.new() -> Scouts { Scouts {} }

pub fn Scouts.forget(edit self) { @tried.clear() }

pub fn Scouts.keep_time(edit self) {
  if edit @visit is some(visit) { visit.seconds += step_seconds }
}

pub fn Scouts.tried_among(self, islets: Islets) -> Islets {
  Islets { all: islets.all.filter(islet => @tried.has(islet.stone)) }
}

// Any scouts that are still up there make their own way down.
pub fn Scouts.let_go(edit self, ants: Ants, edit shore: Shore) {
  if @visit.take() is some(visit) { shore.recall_scouts(ants, visit.way_down()) }
}

// Takes hold of a new stone, or keeps up the visit. `heart` is the trail to the middle of the raft.
pub fn Scouts.tend(
  edit self,
  ants: Ants,
  edit shore: Shore,
  islets: Islets,
  heart: Trail,
  is_in_arm: fn(AntId) -> Bool,
) {
  if @visit is none { @reach_out(ants, islets, is_in_arm) }
  edit visit = @visit else return

  // Nobody keeps hold of a stone that's sinking.
  is_holding = islets.all.has(visit.islet) and visit.renew_holds(ants, heart)
  visit.call_scouts(ants)
  is_over = visit.seconds > looking_seconds and not shore.has_ants_on_stones(ants)
  if not is_holding or is_over or visit.seconds > longest_hold {
    @let_go(ants, edit shore)
  } else if visit.seconds > looking_seconds {
    shore.recall_scouts(ants, visit.way_down())
  }
}

// A stone that the raft meets before it's clear of the last is passed over. Two holds in a row
// could keep it on one of them for more than 40 seconds.
fn Scouts.reach_out(edit self, ants: Ants, islets: Islets, is_in_arm: fn(AntId) -> Bool) {
  var touched = Set<Int>(), found: Islet? = none
  for ant in 0..ant_count {
    if not can_hold(ants, ant) { continue }
    islet = islets.touching(ants.bodies[ant].at) else continue
    touched.add(islet.stone)
    if is_in_arm(ant) { found = islet }
  }

  if @tried.any(stone => touched.has(stone)) {
    for stone in touched {
      if not @tried.has(stone) { @tried.push(stone) }
    }
  } else if found is some(islet) {
    @tried.push(islet.stone)
    @visit = Visit { islet }
  }
}

// Every ant that's touching the stone holds it. It's false if they've been cut off from the raft,
// and then the holds are left as they were.
fn Visit.renew_holds(edit self, ants: Ants, heart: Trail) -> Bool {
  var holds = List<Hold>()
  for ant in 0..ant_count {
    at = ants.bodies[ant].at
    if can_hold(ants, ant) and @islet.is_touching(at) and heart.reaches(ant) {
      add_if_clear(edit holds, Hold { ant, at }, ants)
    }
  }

  if holds.is_empty() { return false }
  @trail = trail_to(holds, ants)
  @holds = holds
  true
}

// The nearest riders go, as many as suit the stone's size. None takes one of the young.
fn Visit.call_scouts(edit self, ants: Ants) {
  var riders = List<(Int, AntId)>()
  for ant in 0..ant_count {
    if ants.colony.roles[ant] is :riding(host)
        and @trail.reaches(host)
        and ants.colony.carried_by(ant) is none {
      riders.push((@trail.steps[host], ant))
    }
  }

  party = (@islet.radius * 3).to_int_clamped()
  riders.sort_by(rider => rider.0)
  riders.truncate(if @seconds < climbing_seconds { party - @climbed } else { 0 })
  @called = riders.map(rider => rider.1)
}

fn Visit.way_down(self) -> Vec2 { @holds.first()?.at else @islet.rim(@islet.at) }

// An ant that has been dazed lets go of a stone at once.
pub fn Scouts.pin(self, edit ants: Ants, stems: Stems) {
  visit = @visit else return
  for hold in visit.holds {
    if can_hold(ants, hold.ant) { hold.pin(edit ants, stems) }
  }
}

// Takes a scout one step toward the stone. It's false for any other rider.
pub fn Scouts.guide(self, edit ants: Ants, ant: AntId, host: AntId) -> Bool {
  visit = @visit else return false
  if not visit.called.has(ant) { return false }
  deck.follow(edit ants, ant, host, visit.trail)
  true
}

// Scouts that have reached the stone go up one at a time.
pub fn Scouts.climb(edit self, edit ants: Ants, edit shore: Shore) {
  edit visit = @visit else return
  if ants.steps % 6 != 0 { return }
  next = visit.called.find_where(ant => {
    ants.colony.roles[ant] is :riding(_) and visit.islet.gap_to(ants.bodies[ant].at) < 1.5
  }) else return

  shore.receive_scout(edit ants, visit.called.remove(next), visit.islet)
  visit.climbed += 1
}

// Whether an ant is part of the arm that's holding on, which mustn't be worn away.
pub fn Scouts.needs(self, ant: AntId, heart: Trail) -> Bool {
  @visit is some(visit) and visit.trail.steps[ant] <= heart.steps[ant]
}
