// The shape of the flood. It runs in a great winding ring, so the raft can drift for ever.
// Distances are in units of the gap between two ants of the hull, and y runs down the screen.
import math { tau }
import shading { Vec2, direction, noise, sin, smoothstep, vec2 }

const ring_radius: F32 = 170
const top_speed: F32 = 2.6

// The middle of the stream, at an angle around the ring.
pub fn midstream(angle: F32) -> Vec2 { direction(angle) * middle_radius(angle) }

// The middle of the stream is measured in steps of this angle, which are about half a unit long.
const pacing: F32 = tau / 2000

fn pace_length(angle: F32) -> F32 { (midstream(angle + pacing) - midstream(angle)).length() }

// How far it is right round the ring, along the middle of the stream.
pub fn length() -> F32 {
  List.filled_by(2000, k => pace_length(F32(k) * pacing)).sum()
}

// The angle that's `distance` downstream of another.
pub fn onward(start: F32, distance: F32) -> F32 {
  var angle = start, left = distance
  while left > pace_length(angle) { (angle, left) = (angle + pacing, left - pace_length(angle)) }
  angle + pacing * left / pace_length(angle)
}

fn middle_radius(angle: F32) -> F32 { ring_radius + 14 * sin(3 * angle) + 5 * sin(7 * angle + 1) }

fn half_width(angle: F32) -> F32 { 39 + 5 * sin(6 * angle + 2) }

// How far a place is from the middle of the stream. It's negative toward the inner bank.
fn off_middle(at: Vec2) -> F32 { at.length() - middle_radius(at.y.atan2(at.x)) }

// The ground's height. It rises by about 1 for each unit inland, and is 0 at the usual waterline.
pub fn height(at: Vec2) -> F32 {
  coves = (noise(at / 15) - 0.5) * 9 + (noise(at.rotate(vec2(0.8, 0.6)) / 5) - 0.5) * 2
  off_middle(at).abs() - half_width(at.y.atan2(at.x)) + coves
}

// Whether there's no bank within `radius` of a place, at the usual water. It takes soundings about
// a unit apart, and starts a little farther out, for any spit that lies between two of them.
pub fn is_open(at: Vec2, radius: F32) -> Bool {
  var reach = radius + 0.25
  while reach > 0 {
    soundings = (reach * tau).ceil().to_int_clamped()
    for k in 0..soundings {
      if height(at + direction(F32(k) * tau / F32(soundings)) * reach) >= 0 { return false }
    }

    reach -= 1
  }

  true
}

// The direction that leads straight across the stream, toward the outer bank.
fn outward(at: Vec2) -> Vec2 {
  here = off_middle(at)
  vec2(off_middle(at + vec2(1, 0)) - here, off_middle(at + vec2(0, 1)) - here).normalize_or_zero()
}

// The direction of the nearer bank.
pub fn landward(at: Vec2) -> Vec2 {
  if off_middle(at) < 0 { -outward(at) } else { outward(at) }
}

// The water's velocity. It's slower near the banks.
pub fn downstream(at: Vec2) -> Vec2 {
  outward(at).perpendicular()
    * (top_speed * (0.55 + 0.45 * smoothstep(50, 10, off_middle(at).abs())))
}

// The same for something as large as a raft, which is also drawn gently toward the middle.
pub fn current(at: Vec2) -> Vec2 { downstream(at) - outward(at) * (off_middle(at) * 0.025) }

// The angle round the ring from one place to another, which is positive downstream.
pub fn turn(from: Vec2, to: Vec2) -> F32 { from.cross(to).atan2(from.dot(to)) }

// The direction that follows the stream, up or down, and keeps toward its middle.
pub fn fairway(at: Vec2, is_upstream: Bool) -> Vec2 {
  (current(at) - downstream(at) * (if is_upstream { 2 } else { 0 })).normalize_or_zero()
}
