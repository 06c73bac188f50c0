// The plants and pebbles. The ground is cut into square plots, and a plot's place alone says what
// grows there, so the GPU works out the visible ones afresh for each frame.
import gpu
import math { tau }
import shading { Vec2, direction, mix, noise, random, rgb, sin, smoothstep, vec2 }
import ./blades { Blade }
import ./river
import ./water { Moment }

const plot_size: F32 = 4.5
const blades_per_plot = 10

// A plant that's rooted this far outside the window may still lean into it.
const margin: F32 = 14

// `luck` is a random number from 0 to 1, and `seed` gives more of them.
data Plot { at: Vec2, seed: Int, luck: F32, height: F32 }

pub fn visible(moment: Moment) -> gpu.Buffer<Blade> {
  corner = ((moment.view.top_left - margin) / plot_size).map(F32.floor)
  plots = (moment.view.size + 2 * margin) / plot_size + 1
  (columns, rows) = (plots.x.to_int_clamped(1, 200), plots.y.to_int_clamped(1, 200))
  gpu.Buffer.filled_by(columns * rows * blades_per_plot, k => {
    number = k / blades_per_plot
    plot = plot_at(corner + vec2(F32(number % columns), F32(number / columns)))
    plot.blade(k % blades_per_plot, moment)
  })
}

fn plot_at(square: Vec2) -> Plot {
  seed = (square.x.to_int_clamped(-500, 500) * 1000 + square.y.to_int_clamped(-500, 500)) * 64
  at = (square + vec2(random(seed), random(seed +% 1))) * plot_size
  Plot { at, seed, luck: random(seed +% 2), height: river.height(at) }
}

fn Plot.blade(self, k: Int, moment: Moment) -> Blade {
  is_silt = (@height - 1).abs() < 5 + @luck * 3
  if is_silt {
    return if k < 3 and random(@seed +% 3) < 0.3 { @pebble(k) } else { nothing() }
  }

  if @luck > 0.93 { return @flower(k) }
  if @luck > 0.72 and noise(@at / 17) > 0.5 { return @clover(k) }
  if @height < 0 and (k > 4 or noise(@at / 13) < 0.4) { return nothing() }
  @grass(k, moment)
}

fn nothing() -> Blade {
  Blade { root: Vec2.zero(), tip: Vec2.zero(), width: 0, color: rgb(0, 0, 0) }
}

// One of four random numbers that belong to a blade.
fn Plot.dice(self, k: Int, which: Int) -> F32 { random(@seed +% 4 +% k *% 4 +% which) }

// Grass fans out and nods in the wind. Under water, the current combs it into long ribbons.
fn Plot.grass(self, k: Int, moment: Moment) -> Blade {
  drowned = smoothstep(0, 6, moment.level - @height)
  wave = sin(moment.time * 1.2 + @at.x * 0.13 + @at.y * 0.09 + @dice(k, 0) * 2)
  fanned = direction(-1.4 + (@dice(k, 1) - 0.5) * 4.2 + wave * (0.05 + moment.gloom * 0.1))
  combed = (river.downstream(@at).normalize_or_zero() + fanned * 0.3) * 1.7
  length = 3 + @dice(k, 2) * 4.5
  color =
    rgb(0.07, 0.22, 0.03).mix(rgb(0.36, 0.52, 0.07), @dice(k, 3) * 0.6 + noise(@at / 11) * 0.4)
  Blade {
    root: @at + fanned * 0.3,
    tip: @at + fanned.mix(combed, drowned) * length,
    width: 0.3 + @dice(k, 0) * 0.2,
    color,
    bow: mix(fanned.x * -0.12, wave * 0.13, drowned) * length,
    lift: 2,
  }
}

// There are three sprigs of three leaves.
fn Plot.clover(self, k: Int) -> Blade {
  if k == 9 { return nothing() }
  root = @at + direction(F32(k / 3) * 2.1 + @luck * 90) * 2.2
  tip = root + direction(F32(k) * tau / 3 + @dice(k / 3, 0) * tau) * 1.8
  Blade {
    root,
    tip,
    width: 0.8,
    color: rgb(0.1, 0.34, 0.11) * (0.8 + @dice(k, 1) * 0.5),
    plumpness: 1,
  }
}

// The last blade is the flower's eye.
fn Plot.flower(self, k: Int) -> Blade {
  if k == blades_per_plot - 1 {
    return Blade {
      root: @at - vec2(0.75, 0),
      tip: @at + vec2(0.75, 0),
      width: 0.75,
      color: rgb(1, 0.6, 0.03),
      plumpness: 1,
    }
  }

  kind = random(@seed +% 3)
  color = if kind < 0.45 {
    rgb(0.42, 0.4, 1)
  } else if kind < 0.75 {
    rgb(1, 0.78, 0.08)
  } else {
    rgb(0.95, 0.95, 1)
  }

  tip = @at + direction(F32(k) * tau / 9 + @luck * 90) * (2.1 + @dice(0, 0) * 0.7)
  Blade { root: @at, tip, width: 0.52, color, plumpness: 1 }
}

fn Plot.pebble(self, k: Int) -> Blade {
  size = 0.3 + @dice(k, 0).powi(3) * 0.9
  middle = @at + direction(@dice(k, 1) * tau) * 1.5
  half = direction(3.2 + @dice(k, 2) * 1.2) * size
  color = rgb(0.3, 0.29, 0.28).mix(rgb(0.56, 0.47, 0.36), @dice(k, 3))
  Blade {
    root: middle - half,
    tip: middle + half,
    width: size * 0.75,
    color,
    lift: 0.3,
    plumpness: 1,
  }
}
