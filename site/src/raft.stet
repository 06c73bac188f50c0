// What the colony does afloat. This ties together the hull, the riders, the arms and the moorings.
import shading { Vec2, smoothstep }
import ./ants { Ants, no_faster_than, step_seconds }
import ./arms { Arms }
import ./bank
import ./brood
import ./deck
import ./flow { Flow }
import ./grips { AntId, ant_count }
import ./homing
import ./hull
import ./islets { Islet, Islets }
import ./moorings { Hold, Moorings }
import ./river
import ./scouts { Scouts }
import ./shore { Shore }
import ./stems { Stems }
import ./swimmers
import ./tower
import ./trail { Trail }
import ./treadmill
import ./weather { Weather }

// The ants notice a stem whose tip is this near to the middle of the raft.
const lure_range: F32 = 55

// For this many seconds, a search is left to luck. Then the ants make for the nearer bank.
const patience: F32 = 60

// The bulk of the raft reaches about this far from its middle, and what's beyond is an arm.
const bulk_radius: F32 = 17

// The hull paddles after a stem that's towing it, at up to this speed. An arm alone would tear.
const following_speed: F32 = 3

const shying_speed: F32 = 1.5

pub data Surroundings {
  flow: read Flow,
  islets: read Islets,
  stems: read Stems,
  weather: read Weather,
}

// `heart` is the trail to `center`, which is the middle of the hull. `lure` is the tip of the
// nearest stem, and `tower_foot` is where the ants that have landed are gathering. `following` is
// the velocity at which the hull is paddling after a stem, and `shying` is the same away from a
// stone. It's scattered if some of the hull is a long way up or down the river.
pub type Raft {
  pub readonly center: Vec2,
  pub readonly heart: Trail = Trail.nowhere(),
  pub readonly arms: Arms = Arms(),
  pub readonly moorings: Moorings = Moorings(),
  pub readonly scouts: Scouts = Scouts(),
  pub readonly lure: Vec2? = none,
  tower_foot: Vec2? = none,
  following: Vec2 = Vec2.zero(),
  shying: Vec2 = Vec2.zero(),
  seconds_adrift: F32 = 0,
  is_scattered: Bool = false,
}

pub fn Raft.new(center: Vec2) -> Raft { Raft { center } }

pub fn Raft.is_moored(self) -> Bool { not @moorings.holds.is_empty() }

// How many ants of the hull are cut off from the middle of the raft.
pub fn Raft.strays(self, ants: Ants) -> Int {
  ants.census.hull - @heart.steps.count(steps => steps != trail.out_of_reach)
}

// A few ants always seem to be strays, having joined the hull since its trail was laid, and
// before the first trail they all do.
pub fn Raft.is_torn(self, ants: Ants) -> Bool { 10 <= @strays(ants) < ants.census.hull }

pub fn Raft.step(edit self, edit ants: Ants, edit shore: Shore, around: Surroundings) {
  @tower_foot = shore.tower?.foot
  is_searching = @tower_foot is none and around.weather.allows_landing()
  @seconds_adrift = if is_searching { @seconds_adrift + step_seconds } else { 0 }
  if not is_searching { @scouts.forget() }
  @moorings.keep_time(ants)

  // The slower jobs take turns.
  match ants.steps % arms.period {
    1 => @find_heart(ants)
    2 => @look_for_land(ants, around)
    3 => @scout(ants, edit shore, around)
    4 => @tend_arms(edit ants, around.islets)
    5 => @shy_from_stones(ants, around)
    else => {}
  }

  @follow_stem(edit ants, around.stems)
  for ant in 0..ant_count {
    if ants.is_turn_of(ant, 6) { @feel_water(edit ants, edit shore, ant, around) }
  }

  hull.step(edit ants)
  bank.step(edit ants, around.weather.level)
  @moorings.pin(edit ants, around.stems, around.islets)
  @scouts.pin(edit ants)
  swimmers.step(edit ants, @tower_foot else @center, around.islets)
  around.islets.keep_out(edit ants)
  @scouts.climb(edit ants, edit shore)
  @move_riders(edit ants, edit shore, around)
  @reshape(edit ants, edit shore, around)
}

fn Raft.find_heart(edit self, ants: Ants) {
  @center = ants.hull_center() else @center
  middle: List<AntId> = if ants.nearest_hull(@center) is some(ant) { [ant] } else { [] }
  @heart = Trail.to(middle, ants.colony.grips)
  @is_scattered = false
  for ant, body in ants.bodies {
    if ants.is_hull(ant) and not @heart.reaches(ant) and homing.remoteness(body.at, @center) > 0 {
      @is_scattered = true
    }
  }
}

fn Raft.look_for_land(edit self, ants: Ants, around: Surroundings) {
  (foot, weather) = (@tower_foot, around.weather)
  @moorings.look_for_land(ants, around.stems, weather.level, at => is_welcome(at, foot, weather))
  @lure = around.stems.sound()
    .filter(stem => is_welcome(stem.root, foot, weather))
    .map(stem => stem.tip())
    .filter(tip => (tip - @center).length() < lure_range and around.islets.under(tip) is none)
    .min_by(tip => (tip - @center).length())
}

fn is_welcome(landing: Vec2, tower_foot: Vec2?, weather: Weather) -> Bool {
  weather.allows_landing() and tower.is_in_range(tower_foot else landing, landing)
}

// A bank or a stem comes first, and a long search has no time for stones.
fn Raft.scout(edit self, ants: Ants, edit shore: Shore, around: Surroundings) {
  is_flooded = around.weather.is_raining() or around.weather.level > 0
  has_better = @is_moored() or @lure is not none or @tower_foot is not none
  if is_flooded or has_better or @is_impatient() { return @scouts.let_go(ants, edit shore) }

  @scouts.tend(ants, edit shore, around.islets, @heart, ant => {
    body = ants.bodies[ant]
    @heart.reaches(ant)
      and (@arms.is_growing(body.arm) or (body.at - @center).length() > bulk_radius)
  })
}

fn Raft.is_scouting(self) -> Bool { @scouts.visit is not none }

// The longer the raft drifts, the farther it reaches.
fn Raft.tend_arms(edit self, edit ants: Ants, islets: Islets) {
  if @is_moored() or (@tower_foot is not none and @lure is none) { return @arms.give_up() }

  // Arms keep away from a stone that has been tried, unless there's a stem to reach.
  shunned = if @lure is none { @scouts.tried_among(islets) } else { Islets {} }
  @arms.stop_at(ants, tip => islets.touching(tip) is not none or shunned.within(6, tip) is not none)

  // This is farther off than any arm can reach.
  inland = if @is_impatient() { @center + river.landward(@center) * 60 } else { none }
  @arms.tend(edit ants, @center, min(29 + @seconds_adrift * 0.3, 50), @lure else inland)
}

fn Raft.is_impatient(self) -> Bool { @seconds_adrift > patience }

// The whole hull sets off with the stem that's towing it, or the ant that holds on would be torn
// away.
fn Raft.follow_stem(edit self, edit ants: Ants, stems: Stems) {
  before = replace(edit @following, no_faster_than(following_speed, @moorings.tow(stems)))
  if @following == before { return }
  for ant, edit body in ants.bodies {
    if @moorings.way_ashore.reaches(ant) { body.velocity += @following - before }
  }
}

fn Raft.feel_water(self, edit ants: Ants, edit shore: Shore, ant: AntId, around: Surroundings) {
  if ants.colony.roles[ant] is not :hull | :swimming { return }

  (at, level) = (ants.bodies[ant].at, around.weather.level)
  depth = level - river.height(at)
  ants.bodies[ant].is_near_land = depth < bank.shallows
  if depth >= 0 {
    stirred = bank.slow_in_shallows(around.islets.cushion(at, around.flow.stirred(at)), depth)
    water = around.islets.part(at, @current(at, level)) + stirred + @paddling(ants, ant)
    ants.bodies[ant].water = around.islets.skirt(at, water)
  } else if not ants.is_hull(ant) and @tower_foot is not none and not around.weather.is_raining() {
    shore.receive(edit ants, ant, at, none, level)
  } else {
    ants.bodies[ant].water = river.landward(at) * -3
  }
}

// The raft hangs back when it has somewhere to go. Otherwise high water sweeps it off the bank.
fn Raft.current(self, at: Vec2, level: F32) -> Vec2 {
  is_holding = @is_moored() or @is_scouting()
  if is_holding or @tower_foot is not none or @lure is not none { return river.current(at) * 0.2 }
  river.current(at) * (if @is_scattered { 0.2 } else { 1 }) - river.landward(at) * (level * 0.1)
}

// Each piece of the hull paddles for the tower, or else for the rest of the raft.
fn Raft.paddling(self, ants: Ants, ant: AntId) -> Vec2 {
  if not ants.is_hull(ant) { return Vec2.zero() }

  // In tow it makes up for the current too, which would be too much for a thin arm to bear.
  at = ants.bodies[ant].at
  if @moorings.way_ashore.reaches(ant) {
    return @following - @current(at, 0) * (@following.length() / following_speed)
  }

  if @heart.reaches(ant) {
    return no_faster_than(homing.journey_speed, @course(at) + @shying)
  }

  if @is_homing() { return homing.paddling(at, @home(at)) }
  (@center - at).normalize_or_zero() * homing.paddling_speed
}

fn Raft.is_homing(self) -> Bool { @tower_foot is not none or @is_scattered }

// A stem that's at hand is the quickest way to the tower, for any piece of the hull.
fn Raft.home(self, at: Vec2) -> Vec2 {
  foot = @tower_foot else return @center
  if @lure is some(tip) and (tip - at).length() < lure_range { tip } else { foot }
}

// The main piece paddles for a stem or the tower, or to meet a piece that's far off. In a long
// search, it eases into paddling for the bank, and paddles harder still if stones have kept it from
// there.
fn Raft.course(self, at: Vec2) -> Vec2 {
  if @tower_foot is not none { return homing.paddling(at, @home(at)) }
  if @lure is some(tip) { return (tip - @center).normalize_or_zero() * 0.9 }
  rejoining = if @is_scattered {
    homing.paddling(at, @center) * homing.remoteness(at, @center)
  } else {
    Vec2.zero()
  }

  if not @is_impatient() { return rejoining }
  late = @seconds_adrift - patience
  rejoining
    + river.landward(@center) * (smoothstep(0, 20, late) * 1.2 + smoothstep(20, 35, late) * 0.8)
}

// The raft paddles away from a stone that it's touching, but never back the way that it came.
fn Raft.shy_from_stones(edit self, ants: Ants, around: Surroundings) {
  var away = Vec2.zero()
  for ant, body in ants.bodies {
    if not @is_scouting()
        and @heart.reaches(ant)
        and around.islets.touching(body.at) is some(islet) {
      away += @way_round(islet, body.at, ants)
    }
  }

  ahead = (@current(@center, around.weather.level) + @course(@center)).normalize_or_zero()
  aside = (away - ahead * min(away.dot(ahead), 0)).normalize_or_zero()

  // Late in a search it pushes past instead, or a row of stones could keep it from the bank.
  caution = smoothstep(patience + 25, patience + 10, @seconds_adrift)
  @shying = @shying.mix(aside * shying_speed * caution, 0.08)
}

// On its way home, the raft goes round by the channel if it would be wedged against the bank.
fn Raft.way_round(self, islet: Islet, at: Vec2, ants: Ants) -> Vec2 {
  is_journeying = @is_homing() and homing.detour(at, @home(at)) > 0
  is_narrow = -river.height(islet.at) - islet.radius < F32(ants.census.hull).sqrt()
  if is_journeying and is_narrow { -river.landward(islet.at) } else { islet.outward(@center) }
}

// Riders step ashore one at a time, at every other step. A hold lasts a few steps into the rain,
// but nobody would wade from it then.
fn Raft.move_riders(self, edit ants: Ants, edit shore: Shore, around: Surroundings) {
  var is_way_clear = ants.steps % 2 == 0 and around.weather.allows_landing()
  deck.step(edit ants, @moorings.way_ashore, (edit all, ant, host) => {
    hold = @direct(edit all, ant, host) else return
    if replace(edit is_way_clear, false) { land(edit all, edit shore, ant, hold, around) }
  })
}

// Chooses what a rider does next. If that's to step ashore, this returns the hold to do it by.
fn Raft.direct(self, edit ants: Ants, ant: AntId, host: AntId) -> Hold? {
  if @moorings.way_ashore.reaches(host) { return @moorings.usher(edit ants, ant, host) }
  if @scouts.guide(edit ants, ant, host) { return none }
  if brood.nurse(edit ants, ant, host, @heart) or @arms.guide(edit ants, ant, host) { return none }

  // Idle ants keep off the arms, which leaves the way clear for scouts.
  if @heart.reaches(host) and @heart.steps[host] > 19 {
    deck.follow(edit ants, ant, host, @heart)
  } else {
    deck.wander(edit ants, ant, host)
  }

  none
}

fn Raft.reshape(self, edit ants: Ants, edit shore: Shore, around: Surroundings) {
  treadmill.wear_against(edit ants, around.islets, ant => {
    @moorings.way_ashore.reaches(ant) or @scouts.needs(ant, @heart)
  })

  if not @is_moored() { return treadmill.step(edit ants, @heart, @arms, @scouts) }

  if ants.steps % 2 == 0 { @moorings.dismantle(edit ants) }
  if ants.steps % 6 == 2 and @moorings.release_one(edit ants) is some(hold) {
    land(edit ants, edit shore, hold.ant, hold, around)
  }
}

fn land(edit ants: Ants, edit shore: Shore, ant: AntId, hold: Hold, around: Surroundings) {
  landing = hold.landing(around.stems) else return
  shore.receive(edit ants, ant, landing, hold.stem, around.weather.level)
}
