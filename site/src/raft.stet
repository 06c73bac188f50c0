// What the colony does afloat: the order of its step, its search for land, and what its riders do.
// Where it paddles is in steering.stet.
import shading { Vec2 }
import ./ants { Ants, step_seconds }
import ./arms { Arms }
import ./bank
import ./brood
import ./deck
import ./flow { Flow }
import ./grips { AntId, ant_count }
import ./holds { Hold }
import ./hull
import ./islets { Islets }
import ./moorings { Moorings }
import ./river
import ./scouts { Scouts }
import ./shore { Shore }
import ./steering { Bearings, Piece, Steering, lure_range }
import ./stems { Stems }
import ./swimmers
import ./tower
import ./trail { Trail }
import ./treadmill
import ./weather { Weather }

// For this many seconds, a search is left to luck. Then the ants make for the nearer bank.
const patience: F32 = 60

// The bulk of the raft reaches about this far from its middle, in spacings and in grips. What's
// beyond is an arm.
const bulk_radius: F32 = 17
const bulk_steps = 19

// A new arm goes about this far from the middle, and farther for each second of a search.
const shortest_arm: F32 = 29
const arm_gain: F32 = 0.3
const longest_arm: F32 = 50

// An arm stops this far short of a stone that has been tried.
const shunning_gap: F32 = 6

// Ants that are aground, and may not land, slide back to the water at this speed.
const refloating_speed: F32 = 3

// With this many strays the raft is torn, and the view keeps its pieces in sight. The headline only
// says that it has parted above the second number, since the end of an arm that has snapped off is
// worth seeing but isn't news.
const torn_strays = 10
const parted_strays = 30

pub data Surroundings {
  flow: read Flow,
  islets: read Islets,
  stems: read Stems,
  weather: read Weather,
}

// `heart` is the trail to `center`, which is the middle of the hull. `lure` is the tip of the
// nearest stem, and `tower_foot` is where the ants that have landed are gathering.
pub type Raft {
  pub readonly center: Vec2,
  pub readonly heart: Trail = Trail.nowhere(),
  pub readonly arms: Arms = Arms(),
  pub readonly moorings: Moorings = Moorings(),
  pub readonly scouts: Scouts = Scouts(),
  pub readonly lure: Vec2? = none,
  steering: Steering = Steering(),
  tower_foot: Vec2? = none,
  seconds_adrift: F32 = 0,
}

pub fn Raft.new(center: Vec2) -> Raft { Raft { center } }

pub fn Raft.is_moored(self) -> Bool { not @moorings.holds.is_empty() }

// How many ants of the hull are cut off from the middle of the raft.
pub fn Raft.strays(self, ants: Ants) -> Int {
  ants.census.hull - @heart.steps.count(steps => steps != trail.out_of_reach)
}

// A few ants always seem to be strays, having joined the hull since its trail was laid, and
// before the first trail they all do.
pub fn Raft.is_torn(self, ants: Ants) -> Bool { torn_strays <= @strays(ants) < ants.census.hull }

pub fn Raft.has_parted(self, ants: Ants) -> Bool { @strays(ants) > parted_strays }

pub fn Raft.step(edit self, edit ants: Ants, edit shore: Shore, around: Surroundings) {
  @tower_foot = shore.tower?.foot
  is_searching = @tower_foot is none and around.weather.allows_landing()
  @seconds_adrift = if is_searching { @seconds_adrift + step_seconds } else { 0 }
  if not is_searching { @scouts.forget() }
  @moorings.keep_time(ants)
  @scouts.keep_time()

  // The slower jobs take turns.
  match ants.steps % arms.period {
    1 => {
      @find_heart(ants)
      @steering.look_for_strays(ants, @heart, @center)
    }
    2 => @look_for_land(ants, around)
    3 => @scout(ants, edit shore, around)
    4 => @tend_arms(edit ants, around.islets)
    5 => @steering.shy_from_stones(ants, @heart, around.islets, around.weather.level, @bearings())
    else => {}
  }

  @steering.follow_stem(edit ants, @moorings, around.stems)
  bearings = @bearings()
  for ant in 0..ant_count {
    if ants.is_turn_of(ant, 6) { @feel_water(edit ants, edit shore, ant, around, bearings) }
  }

  hull.step(edit ants)
  bank.step(edit ants, around.weather.level)
  @moorings.pin(edit ants, around.stems, around.islets)
  @scouts.pin(edit ants, around.stems)
  swimmers.step(edit ants, @tower_foot else @center, around.islets)

  // The riders go by where the hull is, so it has to be off the stones before they move. The world
  // does this again at the end of the step.
  around.islets.keep_out(edit ants)
  @scouts.climb(edit ants, edit shore)
  @move_riders(edit ants, edit shore, around)
  @reshape(edit ants, edit shore, around)
}

// ## The search

fn Raft.find_heart(edit self, ants: Ants) {
  @center = ants.hull_center() else @center
  middle: List<AntId> = if ants.nearest_hull(@center) is some(ant) { [ant] } else { [] }
  @heart = Trail.to(middle, ants.colony.grips)
}

fn Raft.look_for_land(edit self, ants: Ants, around: Surroundings) {
  (foot, weather) = (@tower_foot, around.weather)
  @moorings.look_for_land(ants, around.stems, weather.level, at => is_welcome(at, foot, weather))
  @lure = around.stems.sound()
    .filter(stem => is_welcome(stem.root, foot, weather))
    .map(stem => stem.tip())
    .filter(tip => (tip - @center).length() < lure_range and around.islets.under(tip) is none)
    .min_by(tip => (tip - @center).length())
}

fn is_welcome(landing: Vec2, tower_foot: Vec2?, weather: Weather) -> Bool {
  weather.allows_landing() and tower.is_in_range(tower_foot else landing, landing)
}

// A bank or a stem comes first, and a long search has no time for stones.
fn Raft.scout(edit self, ants: Ants, edit shore: Shore, around: Surroundings) {
  is_flooded = around.weather.is_raining() or around.weather.level > 0
  has_better = @is_moored() or @lure is not none or @tower_foot is not none
  if is_flooded or has_better or @is_impatient() { return @scouts.let_go(ants, edit shore) }

  @scouts.tend(ants, edit shore, around.islets, @heart, ant => {
    body = ants.bodies[ant]
    @heart.reaches(ant)
      and (@arms.is_growing(body.arm) or (body.at - @center).length() > bulk_radius)
  })
}

// The longer the raft drifts, the farther it reaches.
fn Raft.tend_arms(edit self, edit ants: Ants, islets: Islets) {
  if @is_moored() or (@tower_foot is not none and @lure is none) { return @arms.give_up() }

  // Arms keep away from a stone that has been tried, unless there's a stem to reach.
  shunned = if @lure is none { @scouts.tried_among(islets) } else { Islets {} }
  @arms.stop_at(ants, tip => {
    islets.touching(tip) is not none or shunned.within(shunning_gap, tip) is not none
  })

  // This is farther off than any arm can reach.
  inland = if @is_impatient() { @center + river.landward(@center) * 60 } else { none }
  reach = min(shortest_arm + @seconds_adrift * arm_gain, longest_arm)
  @arms.tend(edit ants, @center, reach, @lure else inland)
}

fn Raft.is_impatient(self) -> Bool { @seconds_adrift > patience }

// ## The water

fn Raft.bearings(self) -> Bearings {
  Bearings {
    center: @center,
    lure: @lure,
    tower_foot: @tower_foot,
    is_moored: @is_moored(),
    is_scouting: @scouts.visit is not none,
    seconds_late: @seconds_adrift - patience,
  }
}

inline fn Raft.piece_with(self, ant: AntId) -> Piece {
  if @moorings.way_ashore.reaches(ant) { return :moored }
  if @heart.reaches(ant) { :main } else { :stray }
}

fn Raft.feel_water(
  self,
  edit ants: Ants,
  edit shore: Shore,
  ant: AntId,
  around: Surroundings,
  bearings: Bearings,
) {
  if ants.colony.roles[ant] is not :hull | :swimming { return }

  (at, level) = (ants.bodies[ant].at, around.weather.level)
  depth = level - river.height(at)
  ants.bodies[ant].is_near_land = depth < bank.shallows
  if depth >= 0 {
    stirred = bank.slow_in_shallows(around.islets.cushion(at, around.flow.stirred(at)), depth)
    var water = around.islets.part(at, @steering.current(at, level, bearings)) + stirred
    if ants.is_hull(ant) { water += @steering.paddling(@piece_with(ant), at, bearings) }
    ants.bodies[ant].water = around.islets.skirt(at, water)
  } else if not ants.is_hull(ant) and @tower_foot is not none and not around.weather.is_raining() {
    shore.receive(edit ants, ant, at, none, level)
  } else {
    ants.bodies[ant].water = river.landward(at) * -refloating_speed
  }
}

// ## The riders

// Riders step ashore one at a time, at every other step. A hold lasts a few steps into the rain,
// but nobody would wade from it then.
fn Raft.move_riders(self, edit ants: Ants, edit shore: Shore, around: Surroundings) {
  var is_way_clear = ants.steps % 2 == 0 and around.weather.allows_landing()
  deck.step(edit ants, @moorings.way_ashore, (edit all, ant, host) => {
    hold = @direct(edit all, ant, host) else return
    if replace(edit is_way_clear, false) { land(edit all, edit shore, ant, hold, around) }
  })
}

// Chooses what a rider does next. If that's to step ashore, this returns the hold to do it by.
fn Raft.direct(self, edit ants: Ants, ant: AntId, host: AntId) -> Hold? {
  if @moorings.way_ashore.reaches(host) { return @moorings.usher(edit ants, ant, host) }
  if @scouts.guide(edit ants, ant, host) { return none }
  if brood.nurse(edit ants, ant, host, @heart) or @arms.guide(edit ants, ant, host) { return none }

  // Idle ants keep off the arms, which leaves the way clear for recruits.
  if @heart.reaches(host) and @heart.steps[host] > bulk_steps {
    deck.follow(edit ants, ant, host, @heart)
  } else {
    deck.wander(edit ants, ant, host)
  }

  none
}

fn Raft.reshape(self, edit ants: Ants, edit shore: Shore, around: Surroundings) {
  treadmill.wear_against(edit ants, around.islets, ant => {
    @moorings.way_ashore.reaches(ant) or @scouts.needs(ant, @heart)
  })

  if not @is_moored() { return treadmill.step(edit ants, @heart, @arms, @scouts) }

  if ants.steps % 2 == 0 { @moorings.dismantle(edit ants) }
  if ants.steps % 6 == 2 and @moorings.release_one(edit ants) is some(hold) {
    land(edit ants, edit shore, hold.ant, hold, around)
  }
}

fn land(edit ants: Ants, edit shore: Shore, ant: AntId, hold: Hold, around: Surroundings) {
  landing = hold.landing(around.stems) else return
  shore.receive(edit ants, ant, landing, hold.stem, around.weather.level)
}
