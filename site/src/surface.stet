// What's on the water's surface besides the ants: spreading rings, and flecks that show the
// current.
import graphics { Fragment, Texture }
import shading {
  Camera2d, Quad, Rgba, Vec2, cos, direction, exp, modulo, random, rgb, rgba, smoothstep, vec2,
}
import ./ants { step_seconds }
import ./flow { Flow }
import ./islets { Islets }
import ./river
import ./water { Moment }

const fleck_count = 700
const duckweed: F32 = 0.9

// `age` runs from 0 to 1 as the ring spreads out to `reach`.
pub data Ring { at: Vec2, reach: F32, age: F32 = 0 }

// `kind` runs from 0 to 1. Most are grains of pollen, and the highest are leaves of duckweed.
// It fades in and out as `age` runs from 0 to 1, and then starts again somewhere else.
pub data Fleck {
  at: Vec2,
  kind: F32,
  age: F32,
  velocity: Vec2 = Vec2.zero(),
  water: Vec2 = Vec2.zero(),
}

pub type Surface { pub readonly rings: List<Ring> = [], pub readonly flecks: List<Fleck> }

pub fn Surface.new() -> Surface {
  flecks = List.filled_by(fleck_count, k => Fleck {
    at: vec2(random(k * 3), random(k * 3 + 1)) * 1000,
    kind: random(k * 3 + 2),
    age: F32(k) / F32(fleck_count),
  })

  Surface { flecks }
}

pub fn Surface.splash(edit self, at: Vec2, reach: F32) { @rings.push(Ring { at, reach }) }

// At its heaviest, a drop lands at every step.
pub fn Surface.rain(edit self, heaviness: F32, view: Camera2d, steps: Int) {
  if random(steps * 4) >= heaviness - 0.05 { return }
  uv = vec2(random(steps * 4 + 1), random(steps * 4 + 2))
  @splash(view.top_left + uv * view.size, 2.5 + random(steps * 4 + 3) * 4)
}

pub fn Surface.step(edit self, flow: Flow, islets: Islets, view: Camera2d, steps: Int) {
  for edit ring in @rings { ring.age += step_seconds * 1.5 / ring.reach.sqrt() }
  @rings.retain(ring => ring.age < 1)

  // A fleck that leaves by one edge of the window comes back at the opposite one.
  (corner, size) = (view.top_left - 3, view.size + 6)
  for k, edit fleck in @flecks {
    if (k + steps) % 8 == 0 {
      water = river.downstream(fleck.at) * (0.9 + fleck.kind * 0.5) + flow.stirred(fleck.at)
      fleck.water = islets.part(fleck.at, water)
    }

    fleck.velocity = fleck.velocity.mix(fleck.water, 0.12)
    fleck.age += step_seconds / 14
    if fleck.age > 1 {
      (fleck.age, fleck.at) = (0, vec2(random(steps + k), random(steps - k)) * 1000)
    }

    moved = fleck.at + fleck.velocity * step_seconds - corner
    fleck.at = corner + vec2(modulo(moved.x, size.x), modulo(moved.y, size.y))
  }
}

// ## Shaders

// These two draw a picture of the surface, with its slope in red and green, and in blue how much of
// it is covered. The tower's shadow goes in alpha.
pub fn Ring.relief_at(self, at: Vec2) -> Rgba {
  away = at - @at
  behind_front = @reach * @age.pow(0.7) * 0.9 - away.length()
  envelope = smoothstep(-0.4, 0.3, behind_front) * exp(-max(behind_front, 0) * 5 / @reach)
  slope =
    away.normalize_or_zero() * (cos(behind_front * 3.6) * envelope * (1 - @age).pow(1.5) * 0.7)
  rgba(slope.x, slope.y, 0, 0)
}

pub const dimple_radius: F32 = 2.2

// A floating ant dents the water around it.
pub fn dimple_at(away: Vec2) -> Rgba {
  dent = smoothstep(dimple_radius, 0, away.length())
  rgba(away.x * dent * 0.16, away.y * dent * 0.16, dent * 0.24, 0)
}

// Pollen is drawn out into a streak wherever the water runs fast.
pub fn Fleck.quad(self) -> Quad {
  if @kind < duckweed {
    return Quad.stroke(@at, @at - @velocity * (@velocity.length() * 0.014), 0.07 + @kind * 0.08)
  }

  across = direction(@kind * 900 + (@at.x + @at.y) * 0.1) * (0.28 + (@kind - duckweed) * 3)
  Quad { center: @at, across, down: across.perpendicular() * 0.72 }
}

pub fn Fleck.color_at(self, pixel: Fragment, relief: Texture, moment: Moment) -> Rgba {
  cover = relief.sample((@at - moment.view.top_left) / moment.view.size).b
  afloat = smoothstep(0.3, 1.5, moment.level - river.height(@at)) * smoothstep(0.8, 0.3, cover)
    * smoothstep(0.5, 0.42, (@age - 0.5).abs())
  from_middle = (pixel.uv * 2 - 1).length()
  if @kind < duckweed {
    return rgb(0.7, 0.85, 0.7).with_alpha(smoothstep(1, 0.2, from_middle) * afloat * 0.5)
  }

  (rgb(0.24, 0.44, 0.06) * (0.7 + pixel.uv.y * 0.5)).with_alpha(
    smoothstep(1, 0.8, from_middle) * afloat
  )
}
