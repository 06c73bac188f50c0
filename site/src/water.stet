// The shaders for the ground, and for the water that covers it.
import graphics { Fragment, Texture }
import shading { Camera2d, Rgb, Vec2, cos, exp, noise, rgb, saturate, sin, smoothstep, vec2 }
import ./river

// What all the shaders know about this frame. `pixel` is a pixel's width in the world's units,
// `level` is the height of the water, and `gloom` runs from 0 in the sun to 1 in the rain.
pub data Moment { view: Camera2d, pixel: F32, time: F32, level: F32, gloom: F32 }

// The sun is beyond the top left of the picture, so a thing of height 1 throws its shadow this far.
pub const shadow_fall: Vec2 = vec2(0.62, 0.36)

const under_raft: Rgb = rgb(0.03, 0.012, 0.008)

// Noise at three scales. Each is turned, to hide the noise's grid.
pub fn mottle(at: Vec2) -> F32 {
  noise(at) * 0.55 + noise(at.rotate(vec2(2.1, 1.3))) * 0.3 + noise(at.rotate(vec2(3, 5))) * 0.15
}

// There's pale silt along the usual waterline, with meadow both above it and drowned below it.
pub fn ground(at: Vec2) -> Rgb {
  (height, patches, grain) = (river.height(at), mottle(at / 9), mottle(at * 1.3))
  silt = rgb(0.36, 0.26, 0.13).mix(rgb(0.62, 0.5, 0.28), grain * 0.6 + patches * 0.5)
  moss = rgb(0.015, 0.055, 0.015).mix(rgb(0.1, 0.2, 0.035), patches * 0.7 + grain * 0.4)
  silt.mix(moss, smoothstep(4, 11, (height - 1).abs() + (patches - 0.5) * 6 + (grain - 0.5) * 6))
}

// The slope of the small waves that are always there.
fn swell(at: Vec2, time: F32) -> Vec2 {
  bend = noise(at / 11 + vec2(time * 0.11, 0)) * 7
  wave(at, vec2(0.5, 0.2), bend - time * 1.1)
    + wave(at, vec2(-0.3, 0.7), bend * 1.3 - time * 1.4) * 0.6
    + wave(at, vec2(0.9, -0.8), bend * -1.7 - time * 1.9) * 0.3
}

fn wave(at: Vec2, heading: Vec2, phase: F32) -> Vec2 {
  heading * (cos(at.dot(heading) + phase) * 0.1)
}

// The net of bright lines that waves focus sunlight into, from 0 to 1.
fn caustics(at: Vec2, time: F32) -> F32 {
  drift = vec2(0.21, 0.12) * time
  (1 - (noise(at + drift) - noise(at.rotate(vec2(0.7, 1.1)) - drift)).abs()).powi(14)
}

// The ground as it's seen through the water, or through the air where it's dry. `relief` is the
// picture of the surface that surface.stet describes.
pub fn over_ground(pixel: Fragment, bed: Texture, relief: Texture, moment: Moment) -> Rgb {
  at = pixel.position_2d()
  surface = relief.sample(pixel.uv)
  slope = swell(at, moment.time) + surface.rg()
  depth = moment.level - river.height(at) + sin(moment.time * 1.3 + at.x * 0.2) * 0.15
  wet = saturate(depth / 6)
  seen_uv = pixel.uv + slope * (wet * 2.5) / moment.view.size
  below = bed.sample(seen_uv).rgb()
  damp = below * (1 - 0.38 * smoothstep(-2.2, -0.3, depth))

  // The deeper the water, the farther the raft's shadow falls from it.
  shadow = relief.sample(seen_uv - shadow_fall * (max(depth, 0).sqrt() * 1.2) / moment.view.size).b
  sunlight = 1 + caustics(at / 4.5 + slope * 1.5, moment.time) * wet * 0.9 * (1 - moment.gloom)
  water = through_water(below * sunlight, max(depth, 0)) * (1 - saturate(shadow) * 0.5)
    + reflection(at, slope, moment.time)
  foam = smoothstep(0.5, 0.1, depth) * noise(at * 0.9 + vec2(moment.time * 0.4, 0))
  shaded =
    (water + rgb(0.5, 0.5, 0.42) * foam).mix(under_raft, smoothstep(0.45, 1, surface.b) * 0.85)
  daylight = 1 - saturate(surface.a) * 0.6 * (1 - moment.gloom * 0.6)
  damp.mix(shaded, smoothstep(0, moment.pixel * 1.5, depth)) * daylight
}

// Water soaks up red light first, and adds a color of its own as it deepens.
pub fn through_water(color: Rgb, depth: F32) -> Rgb {
  murk = 1 - exp(-depth / 13)
  tint = rgb(exp(-depth * 0.13), exp(-depth * 0.025), exp(-depth * 0.02)) * 0.78
  own = rgb(0.02, 0.24, 0.2).mix(rgb(0.004, 0.085, 0.125), murk)
  (color * tint).mix(own, murk * 0.8)
}

// Clouds drift in the water, and the slopes that face the sun glint.
fn reflection(at: Vec2, slope: Vec2, time: F32) -> Rgb {
  cloud = smoothstep(0.45, 0.85, mottle((at + slope * 40) / 55 + vec2(time * 0.012, 0)))
  sunward = slope.dot(shadow_fall)
  rgb(0.03, 0.065, 0.085) * (cloud + max(sunward, 0) * 5)
    + rgb(0.5, 0.55, 0.5) * smoothstep(0.08, 0.4, sunward)
}
