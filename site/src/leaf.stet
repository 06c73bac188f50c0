// A leaf that the viewer draws through the raft. It parts grips, sweeps riders overboard, and
// knocks ants off the tower.
import graphics { Fragment }
import shading { Quad, Rgba, Vec2, cos, mix, noise, rgb, saturate, sin, smoothstep, vec2 }
import ./ants { Ants }
import ./flow { Flow }
import ./grips { AntId, ant_count }
import ./hand { Hand }
import ./water { Moment, shadow_fall }

const half_length: F32 = 7

// The hand eases to a stop, and below this speed it counts as still.
const resting_speed: F32 = 0.1

// `dip` goes from 0 to 1 as it's lowered into the water.
pub data Leaf { at: Vec2 = Vec2.zero(), facing: Vec2 = Vec2 { x: 0.6, y: -0.8 }, dip: F32 = 0 }

// The leaf leads with its tip, and cuts all along the way that it has come since the last step.
pub fn Leaf.step(edit self, hand: Hand, is_held: Bool, edit ants: Ants, edit flow: Flow) {
  @dip = mix(@dip, if is_held { 1 } else { 0 }, 0.2)
  if not is_held { return }

  from = if hand.has_just_pressed { hand.at } else { @at }
  @at = hand.at
  if hand.velocity.length() < resting_speed { return }

  heading = hand.velocity.normalize_or_zero()
  @facing = @facing.mix(heading, 0.35).normalize_or_zero()
  if cut(edit ants, from - heading, @at + heading * 3) and ants.steps % 4 == 0 {
    // The leaf is a wedge, which drives the water away on both sides.
    side = heading.perpendicular()
    flow.stir(@at + side * 7, side * 3.6)
    flow.stir(@at - side * 7, side * -3.6)
  }
}

// It's true if the stroke met the hull.
pub fn cut(edit ants: Ants, from: Vec2, to: Vec2) -> Bool {
  (along, length) = ((to - from).normalize_or_zero(), (to - from).length())
  var has_met = false
  for ant in 0..ant_count {
    away = ants.bodies[ant].shown_at() - from
    if not 0 <= away.dot(along) <= length or along.cross(away).abs() > 2 { continue }
    has_met = has_met or ants.is_hull(ant)
    part_grips(edit ants, ant, from, along)
    strike(edit ants, ant, along.perpendicular() * along.cross(away))
  }

  has_met
}

fn part_grips(edit ants: Ants, ant: AntId, from: Vec2, along: Vec2) {
  side = along.cross(ants.bodies[ant].at - from) > 0
  across = ants.colony.grips.of(ant)
    .filter(other => (along.cross(ants.bodies[other].at - from) > 0) != side)
  for other in across { ants.colony.unlink(ant, other) }
}

// `offset` leads from the blade to the ant. No ant of the hull is knocked out of it.
fn strike(edit ants: Ants, ant: AntId, offset: Vec2) {
  if ants.is_hull(ant) {
    shove = offset.normalize_or_zero() * 5
    (ants.bodies[ant].daze, ants.bodies[ant].velocity) = (3, ants.bodies[ant].water + shove)
  } else if ants.colony.roles[ant] is :ashore {
    tumble = ants.any_direction() * 12
    (ants.bodies[ant].daze, ants.bodies[ant].velocity) = (1.4, tumble)
  } else if offset.length() < 1.2 and ants.become(ant, :swimming) {
    (daze, splash) = (2 + ants.roll() * 4, ants.any_direction() * 7)
    (ants.bodies[ant].daze, ants.bodies[ant].velocity) = (daze, splash)
  }
}

// ## Shaders

pub fn Leaf.quad(self) -> Quad { Quad.square(@at, half_length * 1.7) }

// The color is premultiplied by its alpha.
pub fn Leaf.color_at(self, pixel: Fragment, moment: Moment) -> Rgba {
  at = @on_blade(pixel.position_2d())
  shadow =
    smoothstep(0.1, -0.1, outside(@on_blade(pixel.position_2d() - shadow_fall * (6 - @dip * 4))))
  blur = moment.pixel / half_length
  veins = smoothstep(0.86, 1, cos((at.x - at.y.abs() * 1.3) * 30)) * 0.35
    + smoothstep(0.03, 0.01, at.y.abs())
  blade = rgb(0.36, 0.5, 0.04).mix(rgb(0.9, 0.62, 0.06), saturate(at.x * 0.4 + noise(at * 5) * 0.7))
  color = (blade * (if at.y > 0 { 0.72 } else { 1 })).mix(rgb(0.9, 0.85, 0.35), saturate(veins))
  (rgb(0, 0.01, 0.01).opaque() * (shadow * 0.4)).mix(
    color.opaque(),
    smoothstep(blur, -blur, outside(at)),
  ) * @dip
}

// On the blade, x runs from -1 at the stalk to 1 at the tip, along a midrib that's a little bent.
fn Leaf.on_blade(self, at: Vec2) -> Vec2 {
  flat = vec2((at - @at).dot(@facing), @facing.cross(at - @at)) / half_length + vec2(0.4, 0)
  vec2(flat.x, flat.y + flat.x * flat.x * 0.08)
}

fn outside(at: Vec2) -> F32 {
  teeth = sin((at.x - at.y.abs()) * 60) * 0.008
  blade = at.y.abs() - (1 - at.x * at.x) * (0.3 - at.x * 0.1) + teeth
  stalk = max(at.y.abs() - 0.02, (at.x + 1.05).abs() - 0.2)
  min(blade, stalk)
}
