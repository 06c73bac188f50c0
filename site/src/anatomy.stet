// How ants and their young look. Each is cut out of a quad by its shader.
import graphics { Fragment }
import shading { Quad, Rgb, Rgba, Vec2, cos, rgb, saturate, sin, smoothstep, vec2 }
import ./water { Moment, shadow_fall }

// `light` is how brightly it's lit, and `tint` runs from 0 for a dark ant to 1 for a pale one.
pub data Figure {
  is_young: Bool = false,
  is_painted: Bool = false,
  at: Vec2,
  facing: Vec2,
  size: F32,
  stride: F32,
  light: F32,
  tint: F32,
}

const half_span: F32 = 1.25
pub const paint_blue: Rgb = rgb(0.01, 0.3, 1)
const shade: Rgba = rgb(0.02, 0.004, 0).opaque()

pub fn Figure.quad(self) -> Quad {
  across = @facing * (@size * half_span)
  Quad { center: @at, across, down: across.perpendicular() }
}

// The color is premultiplied by its alpha.
pub fn Figure.color_at(self, pixel: Fragment, moment: Moment) -> Rgba? {
  // In the ant's own frame, x runs toward its head.
  at = (pixel.uv * 2 - 1) * half_span
  sun = -vec2(shadow_fall.dot(@facing), shadow_fall.dot(@facing.perpendicular()))
  blur = moment.pixel / @size * 0.6
  if @is_young { @young_color(at, sun, blur) } else { @adult_color(at, sun, blur) }
}

// A larva is a plump, pearly grain with faint rings.
fn Figure.young_color(self, at: Vec2, sun: Vec2, blur: F32) -> Rgba? {
  shadow = smoothstep(0.3, -0.1, oval_distance(at + sun * 0.25, 0.72, 0.42)) * 0.6
  if shadow == 0 and at.length() > 0.8 { return none }

  outside = oval_distance(at, 0.72, 0.42)
  lit = smoothstep(0.15, -0.35, oval_distance(at - sun * 0.22, 0.72, 0.42))
  cream = rgb(1, 0.93, 0.78).mix(rgb(1, 0.8, 0.5), @tint.powi(3))
  skin = (cream * rgb(0.7, 0.5, 0.36)).mix(cream, lit) * (0.96 + cos(at.x * 20) * 0.04)
  (shade * shadow).mix((skin * @light).opaque(), smoothstep(blur, -blur, outside))
}

fn Figure.adult_color(self, at: Vec2, sun: Vec2, blur: F32) -> Rgba? {
  shadow = smoothstep(0.45, -0.1, trunk_distance(at + sun * 0.3)) * 0.5
  limbs = smoothstep(0.028 + blur, 0.028 - blur, limb_distance(at, @stride))
  outside = trunk_distance(at)
  trunk = smoothstep(blur, -blur, outside)
  if shadow + limbs + trunk == 0 { return none }

  // If a small step toward the sun leads out of the body, this part faces the sun.
  sunward = (trunk_distance(at + sun * 0.14) - outside) / 0.1
  shell = rgb(0.62, 0.095, 0.015).mix(rgb(0.95, 0.27, 0.035), @tint)
  gaster = smoothstep(-0.1, -0.6, at.x)
  gloss = smoothstep(0.2, 0.9, sunward) * smoothstep(-0.02, -0.12, outside)
  skin = shell.mix(shell * rgb(0.55, 0.32, 0.4), gaster) * (0.8 + sunward * 0.35)
    + rgb(1, 0.7, 0.45) * (gloss * 0.55)

  // The paint is as bright in the hull as on deck.
  spot = if @is_painted {
    smoothstep(blur, -blur, oval_distance(at + vec2(0.5, 0), 0.34, 0.28))
  } else {
    0
  }

  under = (shade * shadow).mix((shell * (0.45 * @light)).opaque(), limbs)
  under.mix((skin * @light).opaque(), trunk).mix(paint_blue.opaque(), spot)
}

// The distance to the outline of the head, thorax and gaster, which is negative inside them.
fn trunk_distance(at: Vec2) -> F32 {
  head = oval_distance(at - vec2(0.52, 0), 0.23, 0.21)
  thorax = oval_distance(at - vec2(0.08, 0), 0.33, 0.125)
  gaster = oval_distance(at + vec2(0.54, 0), 0.39, 0.28)
  min(min(head, thorax), gaster)
}

fn oval_distance(at: Vec2, long: F32, wide: F32) -> F32 {
  (vec2(at.x / long, at.y / wide).length() - 1) * wide
}

// The two sides are mirror images, half a stride apart. Three legs swing while three stand.
fn limb_distance(at: Vec2, stride: F32) -> F32 {
  side = vec2(at.x, at.y.abs())
  swing = vec2(sin(stride) * (if at.y < 0 { -0.2 } else { 0.2 }), 0)
  front = jointed(side, vec2(0.22, 0), vec2(0.38, 0.36), vec2(0.68, 0.56) + swing)
  middle = jointed(side, vec2(0.1, 0), vec2(0.08, 0.44), vec2(-0.08, 0.84) - swing)
  hind = jointed(side, vec2(0, 0), vec2(-0.3, 0.44), vec2(-0.8, 0.72) + swing)
  feeler = jointed(side, vec2(0.62, 0.05), vec2(0.8, 0.3), vec2(1.12, 0.26 + swing.x * 0.5))
  min(min(front, middle), min(hind, feeler + 0.012))
}

fn jointed(at: Vec2, hip: Vec2, knee: Vec2, foot: Vec2) -> F32 {
  min(line_distance(at, hip, knee), line_distance(at, knee, foot) + 0.008)
}

fn line_distance(at: Vec2, from: Vec2, to: Vec2) -> F32 {
  along = saturate((at - from).dot(to - from) / max((to - from).length_squared(), 0.0001))
  (at - from.mix(to, along)).length()
}
