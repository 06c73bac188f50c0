// How the stones look: their wakes, what shows of them through the water, and their dry tops.
import graphics { Fragment, Texture }
import shading {
  Quad, Rgb, Rgba, Vec2, Vec3, cos, exp, noise, random, rgb, rgba, saturate, sin, smoothstep, vec2,
  vec3,
}
import ./river
import ./stones { Stone, hidden_depth }
import ./water { Moment, mottle, shadow_fall, through_water }

// A wake is this many radii long.
const wake_radii: F32 = 5

const shade: Rgba = rgb(0, 0.012, 0.018).opaque()
const foam: Rgba = rgb(0.75, 0.85, 0.8).opaque()

// `level` is how far the water has risen up it, `stream` is the way that the water runs past it,
// and `luck` is a random number from 0 to 1. `splash` runs from 0 to 1 in the second after it's
// dropped.
pub data Boulder {
  at: Vec2,
  radius: F32,
  height: F32,
  dry_radius: F32,
  level: F32,
  stream: Vec2,
  luck: F32,
  splash: F32,
}

pub fn Boulder.of(stone: Stone, level: F32) -> Boulder {
  Boulder {
    at: stone.at,
    radius: stone.radius,
    height: stone.height,
    dry_radius: stone.dry_radius(level),
    level: stone.waterline(level),
    stream: river.downstream(stone.at).normalize_or_zero(),
    luck: random((stone.at.x * 100).to_int_clamped()),
    splash: saturate(stone.drop?.age else 1),
  }
}

// How far a place is from its middle, give or take the lumps in its outline.
fn Boulder.distance(self, at: Vec2) -> F32 {
  away = at - @at
  angle = away.y.atan2(away.x + 0.0001)
  away.length() * (
    1 + sin(angle * 2 + @luck * 40) * 0.04 + sin(angle * 3 + @luck * 90) * 0.028
      + sin(angle * 5 + @luck * 17) * 0.012
  )
}

// How far its surface is above the water, at a distance from its middle.
fn Boulder.rise(self, distance: F32) -> F32 {
  @height * (1 - (distance / @radius).powi(2)) - @level
}

fn surface_at(at: Vec2, relief: Texture, moment: Moment) -> Rgba {
  relief.sample((at - moment.view.top_left) / moment.view.size)
}

// ## The wake

pub fn Boulder.wake_quad(self) -> Quad {
  Quad {
    center: @at + @stream * (@dry_radius * (wake_radii / 2 - 1)),
    across: @stream * (@dry_radius * (wake_radii / 2 + 1)),
    down: @stream.perpendicular() * (@dry_radius * 3.5),
  }
}

// In the stream's own frame, x runs downstream.
fn Boulder.in_stream(self, at: Vec2) -> Vec2 {
  vec2((at - @at).dot(@stream), @stream.cross(at - @at))
}

// Ripples stand off its front and trail back in a V, and the water is churned between them. This
// adds to the picture of the surface that surface.stet describes.
pub fn Boulder.relief_at(self, at: Vec2, time: F32) -> Rgba {
  (place, radius) = (@in_stream(at), max(@dry_radius, 0.01))
  fade = smoothstep(wake_radii * radius, 0, place.x) * smoothstep(0, 2, radius)
  lee = max(place.x + place.y.abs() * 0.35, 0)
  crest = vec2(min(place.x + place.y.abs() * 0.35, 0), place.y)
  outside = crest.length() - radius - lee * 0.26 + (noise(place * 0.3 - vec2(time, 0)) - 0.5) * 0.9
  ripple = cos(outside * 3.2 - time * 2.5) * exp(-(outside - 0.6).powi(2) / (2 + lee * 0.12))
  churn =
    (noise(vec2(place.x * 0.45 - time * 1.2, place.y * 0.9)) - 0.5) * smoothstep(0, -2, outside)
  slope = (
    crest.normalize_or_zero() * (ripple * 0.3) + vec2(0.3, churn) * (churn.abs() * 0.9)
  ).rotate(@stream) * fade
  rgba(slope.x, slope.y, 0, 0)
}

// Streaks of foam peel off its sides.
pub fn Boulder.foam_at(self, at: Vec2, relief: Texture, moment: Moment) -> Rgba {
  time = moment.time
  (place, radius) = (@in_stream(at), max(@dry_radius, 0.01))
  along = saturate(place.x / (wake_radii * radius))
  off_line =
    place.y.abs() - radius * (0.95 - along * 0.5) + sin(place.x * 0.35 - time * 1.1) * along * 1.5
  streaks = mottle(vec2(place.x * 0.3 - time * 0.9, place.y * 1.3 + @luck * 50))
  strength = exp(-off_line.powi(2) / (0.5 + along * 9)) * smoothstep(-0.3, 0.3, place.x / radius)
    * (1 - along).powi(2)
  afloat = smoothstep(0, 2, moment.level - river.height(at))
    * smoothstep(0.8, 0.3, surface_at(at, relief, moment).b)
  foam * (smoothstep(0.42, 0.8, streaks) * strength * afloat * smoothstep(0, 2, radius) * 0.6)
}

// ## The stone

pub fn Boulder.quad(self) -> Quad { Quad.square(@at, @radius * 1.4 + @height * 0.5 + 1) }

// Speckled granite, with a pale vein, and lichen on its crown.
fn Boulder.rock(self, at: Vec2) -> Rgb {
  place = at - @at + @luck * 70
  (patches, grain) = (mottle(place / 3.5), noise(place.rotate(vec2(4, 3))))
  base = rgb(0.3, 0.3, 0.31).mix(rgb(0.54, 0.46, 0.34), saturate(patches * 1.3 + @luck * 0.5 - 0.4))
  vein = smoothstep(0.02, 0, (noise(place / 11) - 0.5 + (patches - 0.5) * 0.12).abs())
  lichen = smoothstep(0.6, 0.66, mottle(place / 1.7 + 9) + (grain - 0.5) * 0.1)
    * smoothstep(0.9, 0.5, (at - @at).length() / @radius)
  (base * (0.82 + grain * 0.36))
    .mix(rgb(0.7, 0.67, 0.6), vein * 0.45)
    .mix(rgb(0.36, 0.46, 0.12), lichen * 0.7)
}

// The way that its surface faces, with z toward the viewer.
fn Boulder.normal(self, at: Vec2) -> Vec3 {
  lean = (at - @at) / (@radius * 1.12)
  place = at * 0.45
  dents = vec2(mottle(place + vec2(0.15, 0)), mottle(place + vec2(0, 0.15))) - mottle(place)
  Vec3.of(lean - dents * 1.1, max(1 - lean.length_squared(), 0.02).sqrt()).normalize_or_zero()
}

fn sunlight(normal: Vec3) -> F32 {
  max(normal.dot(Vec3.of(-shadow_fall * 1.3, 1).normalize_or_zero()), 0)
}

// White water bursts out from a stone that has just been dropped.
fn Boulder.spray_at(self, at: Vec2) -> F32 {
  away = at - @at
  reach = @splash.sqrt() * (1.5 + noise(away.normalize_or_zero() * 5 + @luck * 70) * 3)
  smoothstep(0, -0.8, away.length() - @radius - reach)
    * smoothstep(@splash - 0.1, @splash + 0.3, mottle(at * 1.5) + 0.1) * (1 - @splash)
}

// The part that's under water, and the shadow of the part that isn't. Like the rest of these
// colors, it's premultiplied by its alpha.
pub fn Boulder.drowned_at(self, pixel: Fragment, relief: Texture, moment: Moment) -> Rgba {
  at = pixel.position_2d()
  surface = surface_at(at, relief, moment)
  seen = at
    + surface.rg() * 1.5
    + vec2(sin(at.y * 0.8 + moment.time * 1.6), cos(at.x * 0.7 + moment.time * 1.3)) * 0.12
  distance = @distance(seen)
  depth = max(-@rise(distance), 0)
  color = through_water(@rock(seen) * (0.35 + sunlight(@normal(seen)) * 0.9), depth + 2)
  shown = smoothstep(1.3, 1.05, distance / @radius) * smoothstep(hidden_depth, 2, depth) * 0.85

  fall = shadow_fall * (max(@rise(0), 0) * 0.5 + min(@dry_radius * 0.45, 1.8))
  shadow =
    smoothstep(0.7, -0.7, @distance(seen - fall) - @dry_radius) * smoothstep(0, 1.5, @dry_radius)

  shaded = (color.opaque() * shown).mix(shade, shadow * (0.7 - moment.gloom * 0.45))

  // The raft hides it, since the water under the raft is drawn dark.
  shaded.mix(foam, @spray_at(at)) * smoothstep(1, 0.45, surface.b)
}

// The dry part, which is dark and glossy where the water laps it, and has a collar of foam.
pub fn Boulder.dry_at(self, pixel: Fragment, moment: Moment) -> Rgba? {
  at = pixel.position_2d()
  outside = @distance(at) - @dry_radius
  if @dry_radius == 0 or outside > 1.5 { return none }

  lapping = noise(at * 0.7 + vec2(moment.time * 0.7, 0))
  wet = max(smoothstep(-1, -0.55, outside + (noise(at * 0.7) - 0.5) * 0.7), moment.gloom * 0.6)
  normal = @normal(at)
  light = sunlight(normal)
  gloss = max(normal.dot(Vec3.of(-shadow_fall * 2.4, 1).normalize_or_zero()), 0).powi(30) * wet
  lit = @rock(at) * (rgb(0.24, 0.31, 0.38) + rgb(1.05, 0.96, 0.78) * light.powi(2))
  color = lit.mix(lit * rgb(0.4, 0.47, 0.38), wet) + rgb(0.3, 0.32, 0.3) * gloss

  upstream = saturate(0.55 - (at - @at).normalize_or_zero().dot(@stream) * 0.45)
  collar = smoothstep(0.1 + upstream * lapping * 1.3, 0, outside) * smoothstep(0.1, 0.9, lapping)
    * (0.15 + upstream * 0.6)
  (foam * collar).mix(color.opaque(), smoothstep(moment.pixel, -moment.pixel, outside))
}
