// A curved blade of grass. Stems, seeds, petals and leaves are all drawn as one.
import graphics { Fragment }
import shading { Quad, Rgb, Rgba, Vec2, rgb, saturate, smoothstep }
import ./water { shadow_fall }

// Its middle bows sideways by `bow`, and its tip is `lift` above the ground. `plumpness` runs from
// 0 for a blade that tapers from its root, to 1 for an oval.
pub data Blade {
  root: Vec2,
  tip: Vec2,
  width: F32,
  color: Rgb,
  bow: F32 = 0,
  lift: F32 = 1,
  plumpness: F32 = 0,
}

// `along` runs from 0 at the root to 1 at the tip.
pub fn Blade.point(self, along: F32) -> Vec2 {
  side = (@tip - @root).normalize_or_zero().perpendicular()
  @root.mix(@tip, along) + side * (@bow * 4 * along * (1 - along))
}

pub fn Blade.shadow(self) -> Blade {
  Blade { ..self, root: @root + shadow_fall * 0.3, tip: @tip + shadow_fall * @lift }
}

fn Blade.half_breadth(self) -> F32 { @bow.abs() / 2 + @width + 0.25 }

pub fn Blade.quad(self) -> Quad {
  side = (@tip - @root).normalize_or_zero().perpendicular()
  center = @root.mix(@tip, 0.5) + side * (@bow / 2)
  Quad { center, across: (@tip - @root) / 2, down: side * @half_breadth() }
}

// How far a pixel is from the midrib, and how wide the blade is there.
fn Blade.measure(self, pixel: Fragment) -> (F32, F32) {
  along = saturate(pixel.uv.x)
  arch = 4 * along * (1 - along)
  taper = (1 - along.powi(3) * 0.9) * smoothstep(-0.1, 0.12, along)
  off_rib = (pixel.uv.y * 2 - 1) * @half_breadth() + @bow * (0.5 - arch)
  (off_rib, @width * (taper + (arch.sqrt() - taper) * @plumpness))
}

// `blur` is how far its edge is softened.
pub fn Blade.color_at(self, pixel: Fragment, blur: F32) -> Rgba? {
  (off_rib, width) = @measure(pixel)
  if off_rib.abs() > width + blur { return none }

  // One half catches more of the sun. A thin blade is creased between them, and a plump one
  // rounded.
  sunward = off_rib * (@tip - @root).cross(-shadow_fall).sign()
  softness = blur + @width * @plumpness
  crease = 0.72 + smoothstep(-softness, softness, sunward) * 0.36
  color = @color * (crease * (0.6 + pixel.uv.x * 0.6))
  color.with_alpha(smoothstep(blur, -blur, off_rib.abs() - width))
}

pub fn Blade.shade_at(self, pixel: Fragment) -> Rgba {
  (off_rib, width) = @measure(pixel)
  rgb(0, 0.012, 0.012).with_alpha(smoothstep(0.25, -0.25, off_rib.abs() - width) * 0.42)
}

// Adds this as a stem, which ends in an ear of seeds.
pub fn Blade.add_with_seeds(self, edit blades: List<Blade>) {
  blades.push(self)
  length = max((@tip - @root).length(), 9)
  for k in 0..13 {
    along = 1 - F32(12 - k) * 0.6 / length
    (at, way) = (@point(along), (@point(along) - @point(along - 0.02)).normalize_or_zero())
    splay = way.perpendicular() * (F32(k % 2 * 2 - 1) * (0.75 - F32(k) * 0.04))
    tip = at + (way + splay) * 2.1
    blades.push(Blade { root: at, tip, width: 0.42, color: rgb(0.9, 0.72, 0.25), plumpness: 0.9 })
  }
}
