// How the hull steers: how much of the current it takes, and where each piece of it paddles.
// `Steering.course` says which pull wins. Speeds are in spacings a second.
import shading { Vec2, mix, smoothstep }
import ./ants { Ants, no_faster_than }
import ./islets { Islet, Islets }
import ./moorings { Moorings }
import ./river
import ./stems { Stems }
import ./trail { Trail }

// The ants notice a stem whose tip is this near.
pub const lure_range: F32 = 55

// The hull paddles home at the first speed, and at up to the second on a long journey.
const homing_speed: F32 = 1.6
const journey_speed: F32 = 3

// It paddles after a stem that's towing it at up to this speed. An arm alone would tear.
const following_speed: F32 = 3

// It paddles for a stem that it hasn't caught yet, and away from a stone, at these.
const lured_speed: F32 = 0.9
const shying_speed: F32 = 1.5

// In a long search it paddles for the bank at the first speed, and later adds the second.
const searching_speed: F32 = 1.2
const pushing_speed: F32 = 0.8

// A raft that's hanging back takes this share of the current.
const slack_share: F32 = 0.2

// A flood sweeps the raft toward midstream at this speed, for each spacing that it has risen.
const flood_sweep: F32 = 0.1

// With the current's help, it's quicker to go round than to go farther than this angle upstream.
const farthest_upstream: F32 = 2.6

// What the raft steers by. `center` is the middle of the hull, and `lure` is the tip of a stem
// that's at hand. `seconds_late` is how long a search has gone on since the ants lost patience, and
// is negative until then.
pub data Bearings {
  center: Vec2,
  lure: Vec2? = none,
  tower_foot: Vec2? = none,
  is_moored: Bool = false,
  is_scouting: Bool = false,
  seconds_late: F32,
}

// A piece of the hull is moored if it's holding a bank or a stem. Otherwise it's the main piece if
// the raft's middle is in it, and a stray if not.
pub type Piece = moored | main | stray

// `following` is the velocity at which the hull is paddling after a stem, and `shying` is the same
// away from a stone. It's scattered if some of the hull is a long way up or down the river.
pub type Steering {
  following: Vec2 = Vec2.zero(),
  shying: Vec2 = Vec2.zero(),
  is_scattered: Bool = false,
}

pub fn Steering.new() -> Steering { Steering {} }

// ## The current

// The raft hangs back when it has somewhere to go. Otherwise high water sweeps it off the bank.
pub fn Steering.current(self, at: Vec2, level: F32, bearings: Bearings) -> Vec2 {
  is_holding = bearings.is_moored or bearings.is_scouting
  if is_holding or bearings.tower_foot is not none or bearings.lure is not none {
    return slack_current(at)
  }

  drift = if @is_scattered { slack_current(at) } else { river.current(at) }
  drift - river.landward(at) * (level * flood_sweep)
}

inline fn slack_current(at: Vec2) -> Vec2 { river.current(at) * slack_share }

// ## Paddling

// The velocity that an ant of the hull adds to the water's. Only the main piece shies from stones.
pub fn Steering.paddling(self, piece: Piece, at: Vec2, bearings: Bearings) -> Vec2 {
  course = @course(piece, at, bearings)
  if piece == :main { no_faster_than(journey_speed, course + @shying) } else { course }
}

// The first of these that applies wins. Its small parts are inline, since every ant asks.
fn Steering.course(self, piece: Piece, at: Vec2, bearings: Bearings) -> Vec2 {
  if piece == :moored { return @in_tow(at) }
  if bearings.tower_foot is not none { return homeward(at, bearings.home(at)) }
  if piece == :stray { return @back_to_raft(at, bearings.center) }
  if bearings.lure is some(tip) {
    return (tip - bearings.center).normalize_or_zero() * lured_speed
  }

  @to_meet_strays(at, bearings.center) + bearings.for_the_bank()
}

// In tow it makes up for the current too, which would be too much for a thin arm to bear. That's
// always the slack current, whatever the flood, since a moored raft hangs back.
inline fn Steering.in_tow(self, at: Vec2) -> Vec2 {
  @following - slack_current(at) * (@following.length() / following_speed)
}

fn Steering.back_to_raft(self, at: Vec2, center: Vec2) -> Vec2 {
  if @is_scattered {
    homeward(at, center)
  } else {
    (center - at).normalize_or_zero() * homing_speed
  }
}

inline fn Steering.to_meet_strays(self, at: Vec2, center: Vec2) -> Vec2 {
  if @is_scattered { homeward(at, center) * remoteness(at, center) } else { Vec2.zero() }
}

// In a long search, the raft eases into paddling for the nearer bank, and paddles harder still if
// stones have kept it from there.
inline fn Bearings.for_the_bank(self) -> Vec2 {
  if @seconds_late <= 0 { return Vec2.zero() }
  (eased_in, pushing) = (smoothstep(0, 20, @seconds_late), smoothstep(20, 35, @seconds_late))
  river.landward(@center) * (eased_in * searching_speed + pushing * pushing_speed)
}

// ## The way home

// Home is the tower, or else the raft's middle. A stem that's at hand is the quickest way to the
// tower, for any piece of the hull.
fn Bearings.home(self, at: Vec2) -> Vec2 {
  foot = @tower_foot else return @center
  if @lure is some(tip) and (tip - at).length() < lure_range { tip } else { foot }
}

// The river runs in a ring, so the straight way is often over land, and the hull has to follow the
// stream until it's abreast of home.
fn homeward(at: Vec2, home: Vec2) -> Vec2 {
  along = river.fairway(at, -farthest_upstream < river.turn(at, home) < 0)
  way = (home - at).normalize_or_zero().mix(along, detour(at, home))
  way * mix(homing_speed, journey_speed, remoteness(at, home))
}

// How far up or down the river home is.
fn distance(at: Vec2, home: Vec2) -> F32 { river.turn(at, home).abs() * at.length() }

// This eases from 0 where home is in sight, to 1 where it's a long journey.
fn remoteness(at: Vec2, home: Vec2) -> F32 { smoothstep(70, 110, distance(at, home)) }

// This eases from 0 where the hull is abreast of home, to 1 where it has to follow the stream.
fn detour(at: Vec2, home: Vec2) -> F32 { smoothstep(25, 45, distance(at, home)) }

// ## What it keeps track of

// `heart` is the trail to `center`, which reaches just the main piece.
pub fn Steering.look_for_strays(edit self, ants: Ants, heart: Trail, center: Vec2) {
  @is_scattered = false
  for ant, body in ants.bodies {
    if not heart.reaches(ant) and ants.is_hull(ant) and remoteness(body.at, center) > 0 {
      @is_scattered = true
      return
    }
  }
}

// The whole hull sets off with the stem that's towing it, or the ant that holds on would be torn
// away.
pub fn Steering.follow_stem(edit self, edit ants: Ants, moorings: Moorings, stems: Stems) {
  before = replace(edit @following, no_faster_than(following_speed, moorings.tow(stems)))
  if @following == before { return }
  for ant, edit body in ants.bodies {
    if moorings.way_ashore.reaches(ant) { body.velocity += @following - before }
  }
}

// The raft paddles away from a stone that it's touching, but never back the way that it came.
pub fn Steering.shy_from_stones(
  edit self,
  ants: Ants,
  heart: Trail,
  islets: Islets,
  level: F32,
  bearings: Bearings,
) {
  var away = Vec2.zero()
  if not bearings.is_scouting and not islets.all.is_empty() {
    for ant, body in ants.bodies {
      if heart.reaches(ant) and islets.touching(body.at) is some(islet) {
        away += @way_round(islet, body.at, ants.census.hull, bearings)
      }
    }
  }

  center = bearings.center
  ahead = (@current(center, level, bearings) + @course(:main, center, bearings)).normalize_or_zero()
  aside = (away - ahead * min(away.dot(ahead), 0)).normalize_or_zero()

  // Late in a search it pushes past instead, or a row of stones could keep it from the bank.
  caution = smoothstep(25, 10, bearings.seconds_late)
  @shying = @shying.mix(aside * shying_speed * caution, 0.08)
}

// On its way home, the raft goes round by the channel if it would be wedged against the bank.
fn Steering.way_round(self, islet: Islet, at: Vec2, hull_size: Int, bearings: Bearings) -> Vec2 {
  is_homing = bearings.tower_foot is not none or @is_scattered
  is_journeying = is_homing and detour(at, bearings.home(at)) > 0
  is_narrow = -river.height(islet.at) - islet.radius < F32(hull_size).sqrt()
  if is_journeying and is_narrow {
    -river.landward(islet.at)
  } else {
    islet.outward(bearings.center)
  }
}
