// Meddling at random, for the tests that the rules in watch.tests hold whatever the viewer does.
import math { tau }
import random { Rng }
import shading { Vec2, direction, vec2 }
import ../hand { Pointer, Tool }
import ./survey { target_of, uv_of }
import ./voyage { Ram, Voyage }

pub type Trouble =
  | swept
  | cut
  | flooded
  | left_alone
  | towed_anywhere
  | towed_at_stone
  | rammed_at_bank
  | rammed_at_stone
  | penned_by_stones

// Makes one of these kinds of trouble after another.
pub fn make_trouble(edit voyage: Voyage, seed: Int, kinds: [Trouble], times: Int) {
  var rng = random.new(seed)
  for _ in 0..times { kinds[rng.below(kinds.size)].make(edit voyage, edit rng) }
}

fn Trouble.make(self, edit voyage: Voyage, edit rng: Rng) {
  middle = target_of(voyage.world)
  stone = voyage.world.stones.all.map(stone => stone.at).min_by(at => (at - middle).length())
    else panic("there are stones")
  (size, turn) = rng.float32_pair()
  match self {
    :swept => sweep_across(edit voyage, edit rng)
    :cut => make_gesture(edit voyage, edit rng, :leaf)
    :flooded => {
      voyage.world.start_rain()
      voyage.wait(rng.below(25))
    }
    :left_alone => voyage.wait(rng.below(12))
    :towed_anywhere => catch_and_tow(edit voyage, direction(turn * tau) * (3 + size * 12), 8)
    :towed_at_stone => {
      way = (stone - middle).normalize_or_zero().rotate(direction(turn - 0.5))
      catch_and_tow(edit voyage, way * (3 + size * 12), 6)
    }
    :rammed_at_bank => {
      period = 3 + rng.below(28)
      ram = Ram { period, behind: F32(rng.below(25)), length: 10 + size * 50, slant: turn * 2 - 1 }
      for _ in 0..8 * 60 { voyage.ram(ram) }
    }
    :rammed_at_stone => {
      ram = Ram.centered(3 + rng.below(28), 10 + size * 50)
      for _ in 0..6 * 60 { voyage.ram(ram, toward: stone) }
    }
    :penned_by_stones => for k in 0..12 {
      voyage.tap_at(:stone, middle + direction((turn + F32(k) / 12) * tau) * (23 + size * 8))
      voyage.step()
    }
  }
}

fn catch_and_tow(edit voyage: Voyage, velocity: Vec2, seconds: Int) {
  middle = target_of(voyage.world)
  for _ in 0..90 { voyage.hold_stem_at(middle) }
  voyage.tow(middle, velocity, seconds)
}

// Sweeps any tool right across the window, and now and then brings the rain.
fn sweep_across(edit voyage: Voyage, edit rng: Rng) {
  (x, y) = rng.float32_pair()
  (dx, dy) = rng.float32_pair()
  tool = Tool.all[rng.below(Tool.all.size)]
  voyage.sweep(tool, vec2(x, y), vec2(1 - x, 1 - y) + vec2(dx, dy) * 0.3 - 0.15)
  if rng.chance(0.03) { voyage.world.start_rain() }
  voyage.step()
  voyage.wait(rng.below(3))
}

// What the pointer does: go round and round, shake to and fro, stroke once and stay there, or
// stroke again and again, lifting in between.
type Motion = circle | shake | stroke | scrape

// How far the pointer is from where it started, after this many `turns` of its motion.
fn Motion.offset(self, turns: F32) -> Vec2 {
  match self {
    :circle => direction(turns * tau)
    :shake => vec2(direction(turns * tau).y, 0)
    :stroke => vec2(min(turns, 1), 0)
    :scrape => vec2(turns - turns.floor() - 0.5, 0)
  }
}

// A gesture that starts on or near the raft. It may be slow, or faster than any hand.
pub fn make_gesture(edit voyage: Voyage, edit rng: Rng, tool: Tool) {
  (x, y) = rng.float32_pair()
  (size, angle) = rng.float32_pair()
  start = uv_of(voyage.world, target_of(voyage.world)) + vec2(x - 0.5, y - 0.5) * 0.25
  motion = Motion.all[rng.below(Motion.all.size)]
  period = [4, 9, 16, 30, 60, 120, 300][rng.below(7)]

  // The ants are given time to catch a stem.
  if tool == :grass { voyage.hold(:grass, start, steps: rng.below(120)) }
  for k in 0..30 + rng.below(330) {
    offset = motion.offset(F32(k) / F32(period)).rotate(direction(angle * tau))
    is_pressed = motion != :scrape or k % period != period - 1
    voyage.step(Pointer { uv: start + offset * (size * size * 0.6 + 0.02), is_pressed, tool })
  }

  voyage.step()
}
