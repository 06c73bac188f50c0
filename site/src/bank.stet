// The water's edge, which stops the hull and the swimmers.
import shading { Vec2 }
import ./ants { Ants, Body, no_faster_than, step_seconds, top_speed }
import ./grips { ant_count }
import ./river

// An ant in water that's shallower than this may reach the bank before it next feels the water.
pub const shallows: F32 = 6

// At each step, an ant slides this far for each unit that it's above the water.
const steepness: F32 = 0.3

pub fn step(edit ants: Ants, level: F32) {
  for ant in 0..ant_count {
    if ants.bodies[ant].is_near_land and ants.colony.roles[ant] is :hull | :swimming {
      slide_back(edit ants.bodies[ant], level)
    }
  }
}

// It slides straight toward the stream, since the way downhill may lead into a dry hollow.
fn slide_back(edit body: Body, level: F32) {
  rise = river.height(body.at) - level
  if rise <= 0 { return }

  inland = river.landward(body.at)
  body.at -= inland * min(rise * steepness, top_speed * step_seconds)
  body.velocity -= inland * max(body.velocity.dot(inland), 0)
}

// Shallow water can't be stirred fast, or it would crush the raft against the bank. The limit rises
// steeply, so it leaves the middle of the stream alone.
pub fn slow_in_shallows(stirred: Vec2, depth: F32) -> Vec2 {
  no_faster_than(depth * max(1, depth / 15), stirred)
}
