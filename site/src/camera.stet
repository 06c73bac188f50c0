// The part of the world that the window shows.
import shading { Camera2d, Vec2, mix, vec2 }
import ./ants { Ants, step_seconds }
import ./brood
import ./colony { young_count }
import ./grips { ant_count }

// A wide window is usually this many units high.
const usual_span: F32 = 68
const closest_span: F32 = 58
const widest_span: F32 = 120
const close_up_zoom: F32 = 2.2

// The colony is kept a little above the middle, clear of the toolbar.
const toolbar_room: F32 = 3

// `aspect` is the window's width over its height. `span` is what suits the colony, and `zoom`
// magnifies that for a close-up.
pub data Camera {
  center: Vec2,
  aspect: F32 = 1.6,
  span: F32 = usual_span,
  is_close_up: Bool = false,
  zoom: F32 = 1,
}

pub fn Camera.view(self) -> Camera2d {
  // A tall window zooms out, so that the raft still fits across it.
  size = vec2(@aspect, 1) * (@span / @zoom) * max(1, 0.8 / @aspect)
  Camera2d { top_left: @center - size / 2, size }
}

// Drifts after the colony, and draws back if it's spread too widely to fit.
pub fn Camera.follow(edit self, ants: Ants) {
  var low = ants.bodies[0].shown_at(), high = low, sum = Vec2.zero()
  for body in ants.bodies {
    // The tower's stalk stands a little higher than its ants.
    at = body.shown_at() - vec2(0, body.height * 0.22)
    (low, high, sum) = (low.min(at), high.max(at), sum + at)
  }

  for young in 0..young_count { high = high.max(brood.place_of(ants, young)) }

  // Arms come and go, so afloat it keeps mostly to the bulk of the raft.
  is_afloat = ants.census.ashore == 0
  goal = (sum / F32(ant_count)).mix((low + high) / 2, if is_afloat { 0.25 } else { 1 })
  room = ((high - goal).max(goal - low) * 2 + 18) / (@view().size * @zoom)
  least = if is_afloat { usual_span } else { closest_span }
  @zoom = mix(@zoom, if @is_close_up { close_up_zoom } else { 1 }, step_seconds * 5)
  @center = @center.mix(goal + vec2(0, toolbar_room / @zoom), step_seconds)
  @span = mix(@span, (@span * max(room.x, room.y)).clamp(least, widest_span), step_seconds * 0.5)
}
