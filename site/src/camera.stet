// The part of the world that the window shows.
import shading { Camera2d, Vec2, mix, smoothstep, vec2 }
import ./ants { Ants, no_faster_than, step_seconds, top_speed }
import ./brood
import ./colony { young_count }
import ./grips { ant_count }
import ./tower { Tower }

// A wide window is usually this many units high.
const usual_span: F32 = 68
const closest_span: F32 = 58
const widest_span: F32 = 120
const close_up_zoom: F32 = 2.2

// The colony is kept a little above the middle, clear of the toolbar.
const toolbar_room: F32 = 3

// What has to be seen is kept this far from the panels and the window's edges.
const breathing_room: F32 = 2

// The shares of the window's height that panels take up, at its top and its bottom. These are about
// right for a window that's 625 pixels high.
pub data Panels { top: F32 = 0.13, bottom: F32 = 0.16 }

// A box in the world, from its top left corner to its bottom right.
data Bounds { low: Vec2, high: Vec2 }

// `aspect` is the window's width over its height. `span` is what suits the colony, and `zoom`
// magnifies that for a close-up. `haste` is how many times faster than usual it's moving. `glide`
// is its velocity while it's following the painted ant.
pub data Camera {
  center: Vec2,
  aspect: F32 = 1.6,
  span: F32 = usual_span,
  is_close_up: Bool = false,
  zoom: F32 = 1,
  panels: Panels = Panels {},
  haste: F32 = 1,
  glide: Vec2 = Vec2.zero(),
}

pub fn Camera.view(self) -> Camera2d {
  // A tall window zooms out, so that the raft still fits across it.
  size = vec2(@aspect, 1) * (@span / @zoom) * max(1, 0.8 / @aspect)
  Camera2d { top_left: @center - size / 2, size }
}

// Drifts after the colony, and draws back if it's spread too widely to fit. A close-up follows the
// `painted` ant instead, if there is one.
pub fn Camera.follow(edit self, ants: Ants, tower: Tower?, is_torn: Bool, painted: Vec2? = none) {
  var low = ants.bodies[0].shown_at(), high = low, sum = Vec2.zero()
  for body in ants.bodies {
    // The tower's stalk stands a little higher than its ants.
    at = body.shown_at() - vec2(0, body.height * 0.22)
    (low, high, sum) = (low.min(at), high.max(at), sum + at)
  }

  for young in 0..young_count { high = high.max(brood.place_of(ants, young)) }

  // Arms come and go, so afloat it keeps mostly to the bulk of the raft.
  is_afloat = tower is none
  middle = (sum / F32(ant_count)).mix((low + high) / 2, if is_afloat { 0.25 } else { 1 })
  room = ((high - middle).max(middle - low) * 2 + 18) / (@view().size * @zoom)
  least = if is_afloat { usual_span } else { closest_span }
  @zoom = mix(@zoom, if @is_close_up { close_up_zoom } else { 1 }, step_seconds * 5)
  var goal = Camera {
    ..self,
    center: middle + vec2(0, toolbar_room / @zoom),
    span: (@span * max(room.x, room.y)).clamp(least, widest_span),
  }

  var hidden: F32 = 0
  if not @is_close_up and @must_show(ants, tower, is_torn) is some(bounds) {
    goal.take_in(bounds)
    hidden = @overhang(bounds)
  }

  @haste = mix(@haste, 1 + min(hidden * 2, 5), step_seconds * 4)
  @span = mix(@span, goal.span, step_seconds * 0.5 * @haste)
  if @is_close_up and painted is some(at) { return @glide_after(at) }
  (@center, @glide) = (@center.mix(goal.center, step_seconds * @haste), Vec2.zero())
}

// Brings a place to the middle of the clear view. It's lazy about an ant's small turns, and quick
// once the ant nears a panel or an edge.
fn Camera.glide_after(edit self, place: Vec2) {
  clear = @clear_view()
  gap = place - (clear.low + clear.high) / 2
  urgency = min((gap / (clear.high - clear.low)).length() * 2, 1)
  @glide = @glide.mix(no_faster_than(top_speed * 1.5, gap * (1.5 + urgency * 9)), step_seconds * 15)
  @center += @glide * step_seconds
}

// Once there's a tower or the raft is torn, that and all of the hull have to be seen, however far
// apart they are. Ants on a stem don't, or a stem that's held at the window's edge would run away.
fn Camera.must_show(self, ants: Ants, tower: Tower?, is_torn: Bool) -> Bounds? {
  var low = vec2(1, 1) * F32.infinity(), high = -low
  if tower is some(standing) {
    // The first ant has still to get there, so the view can go over to it gently.
    (corners, share) = (standing.corners(), smoothstep(0, 3, standing.age))
    (low, high) = (@center.mix(corners.0, share), @center.mix(corners.1, share))
  } else if not is_torn {
    return none
  }

  for ant, body in ants.bodies {
    if not ants.is_hull(ant) { continue }
    soon = body.at + body.velocity * 0.5
    (low, high) = (low.min(body.at).min(soon), high.max(body.at).max(soon))
  }

  Bounds { low: low - breathing_room, high: high + breathing_room }
}

// The part of the view that's between the panels.
fn Camera.clear_view(self) -> Bounds {
  view = @view()
  Bounds {
    low: view.top_left + view.size * vec2(0, @panels.top),
    high: view.top_left + view.size * vec2(1, 1 - @panels.bottom),
  }
}

// How far something sticks out of the clear part of the view.
fn Camera.overhang(self, bounds: Bounds) -> F32 {
  clear = @clear_view()
  beyond = (clear.low - bounds.low).max(bounds.high - clear.high)
  max(max(beyond.x, beyond.y), 0)
}

// Draws back and moves over, just as far as it takes to have something in the clear.
fn Camera.take_in(edit self, bounds: Bounds) {
  @zoom = 1
  share = (bounds.high - bounds.low) / (@clear_view().high - @clear_view().low)
  @span *= max(max(share.x, share.y), 1)
  clear = @clear_view()
  @center += (bounds.low - clear.low).min(Vec2.zero()) + (bounds.high - clear.high).max(Vec2.zero())
}
