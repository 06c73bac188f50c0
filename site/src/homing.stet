// The way back to the tower, or to the rest of the raft. The river runs in a ring, so the straight
// way is often over land, and the hull has to follow the stream until it's abreast of home.
import shading { Vec2, mix, smoothstep }
import ./river

pub const paddling_speed: F32 = 1.6

// The hull paddles harder on a long journey, but never faster than this.
pub const journey_speed: F32 = 3

// With the current's help, it's quicker to go round than to go farther than this angle upstream.
const farthest_upstream: F32 = 2.6

// How far up or down the river home is.
fn distance(at: Vec2, home: Vec2) -> F32 { river.turn(at, home).abs() * at.length() }

// This eases from 0 where home is in sight, to 1 where it's a long journey.
pub fn remoteness(at: Vec2, home: Vec2) -> F32 { smoothstep(70, 110, distance(at, home)) }

// This eases from 0 where the hull is abreast of home, to 1 where it has to follow the stream.
pub fn detour(at: Vec2, home: Vec2) -> F32 { smoothstep(25, 45, distance(at, home)) }

pub fn paddling(at: Vec2, home: Vec2) -> Vec2 {
  along = river.fairway(at, -farthest_upstream < river.turn(at, home) < 0)
  way = (home - at).normalize_or_zero().mix(along, detour(at, home))
  way * mix(paddling_speed, journey_speed, remoteness(at, home))
}
