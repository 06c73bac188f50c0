// The shape of the flood. It runs in a great winding ring, so the raft can drift for ever.
// Distances are in units of the gap between two ants of the hull, and y runs down the screen.
import shading { Vec2, direction, noise, sin, smoothstep, vec2 }

const ring_radius: F32 = 170
const top_speed: F32 = 2.6

// The middle of the stream, at an angle around the ring.
pub fn midstream(angle: F32) -> Vec2 { direction(angle) * middle_radius(angle) }

fn middle_radius(angle: F32) -> F32 { ring_radius + 14 * sin(3 * angle) + 5 * sin(7 * angle + 1) }

fn half_width(angle: F32) -> F32 { 39 + 5 * sin(6 * angle + 2) }

// How far a place is from the middle of the stream. It's negative toward the inner bank.
fn off_middle(at: Vec2) -> F32 { at.length() - middle_radius(at.y.atan2(at.x)) }

// The ground's height. It rises by about 1 for each unit inland, and is 0 at the usual waterline.
pub fn height(at: Vec2) -> F32 {
  coves = (noise(at / 15) - 0.5) * 9 + (noise(at.rotate(vec2(0.8, 0.6)) / 5) - 0.5) * 2
  off_middle(at).abs() - half_width(at.y.atan2(at.x)) + coves
}

// The direction that leads straight across the stream, toward the outer bank.
fn outward(at: Vec2) -> Vec2 {
  here = off_middle(at)
  vec2(off_middle(at + vec2(1, 0)) - here, off_middle(at + vec2(0, 1)) - here).normalize_or_zero()
}

// The direction of the nearer bank.
pub fn landward(at: Vec2) -> Vec2 {
  if off_middle(at) < 0 { -outward(at) } else { outward(at) }
}

// The water's velocity. It's slower near the banks.
pub fn downstream(at: Vec2) -> Vec2 {
  outward(at).perpendicular()
    * (top_speed * (0.55 + 0.45 * smoothstep(50, 10, off_middle(at).abs())))
}

// The same for something as large as a raft, which is also drawn gently toward the middle.
pub fn current(at: Vec2) -> Vec2 { downstream(at) - outward(at) * (off_middle(at) * 0.025) }
