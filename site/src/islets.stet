// The dry parts of the stones, which the water and everything afloat have to go round.
import shading { Vec2, saturate, vec2 }
import ./ants { Ants, Body }
import ./grips { ant_count }

// An ant that's afloat keeps its middle this far from a stone, and touches it from a little
// farther.
const clearance: F32 = 0.5
const touching_gap: F32 = 0.9
const skirting_gap: F32 = 1.5

// A stone turns the water aside out to this many times its radius.
const sway_radii: F32 = 4

// Beyond this gap, even the widest stone neither turns the water nor slows it.
const farthest_felt: F32 = 28

pub data Islet { stone: Int, at: Vec2, radius: F32 }

// How far a place is from its edge, which is negative inside it.
pub fn Islet.gap_to(self, place: Vec2) -> F32 { (place - @at).length() - @radius }

pub fn Islet.is_touching(self, place: Vec2) -> Bool { @gap_to(place) < touching_gap }

pub fn Islet.outward(self, place: Vec2) -> Vec2 { (place - @at).normalize() else vec2(1, 0) }

// Where an ant floats against it, on the side that's nearest to a place.
pub fn Islet.rim(self, place: Vec2) -> Vec2 { @at + @outward(place) * (@radius + clearance) }

pub data Islets { all: List<Islet> = [] }

pub fn Islets.within(self, gap: F32, place: Vec2) -> Islet? {
  @all.first_where(islet => (place - islet.at).length_squared() < (islet.radius + gap).powi(2))
}

pub fn Islets.under(self, place: Vec2) -> Islet? { @within(0, place) }

pub fn Islets.touching(self, place: Vec2) -> Islet? { @within(touching_gap, place) }

// Water slows in front of a stone and behind it, and hurries past its sides.
pub fn Islets.part(self, place: Vec2, water: Vec2) -> Vec2 {
  var parted = water
  for islet in @all {
    nearness = islet.radius.powi(2) / max((place - islet.at).length_squared(), 0.01)
    if nearness < 1 / sway_radii.powi(2) { continue }

    share = saturate((nearness * sway_radii.powi(2) - 1) / (sway_radii.powi(2) - 1))
    head_on = islet.outward(place) * islet.outward(place).dot(parted)
    parted += ((parted - head_on) * 0.4 - head_on) * share
  }

  parted
}

// Water can't be stirred fast toward a stone, or it would crush the raft there. Any other way, it
// can.
pub fn Islets.cushion(self, place: Vec2, stirred: Vec2) -> Vec2 {
  var slowed = stirred
  for islet in @all {
    (gap, outward) = (max(islet.gap_to(place), 0), islet.outward(place))
    slowed += outward * max(-outward.dot(slowed) - (4 + gap * max(0.8, gap / 18)), 0)
  }

  slowed
}

// An ant that's about to run into a stone turns aside, and goes along its edge at the same speed.
pub fn Islets.skirt(self, place: Vec2, velocity: Vec2) -> Vec2 {
  outward = @within(skirting_gap, place)?.outward(place) else return velocity
  if outward.dot(velocity) >= 0 { return velocity }
  outward.perpendicular() * (if outward.cross(velocity) < 0 { -1 } else { 1 }) * velocity.length()
}

// The ones that any ant could be within `gap` of.
fn Islets.near(self, ants: Ants, gap: F32) -> Islets {
  var low = ants.bodies[0].at, high = low
  for body in ants.bodies { (low, high) = (low.min(body.at), high.max(body.at)) }
  Islets { all: @all.filter(islet => islet.gap_to(islet.at.max(low).min(high)) <= gap) }
}

// The ones that could make any difference to the colony.
pub fn Islets.felt_by(self, ants: Ants) -> Islets { @near(ants, farthest_felt) }

// Moves every ant that isn't ashore off the stones.
pub fn Islets.keep_out(self, edit ants: Ants) {
  for islet in @near(ants, clearance).all {
    for ant in 0..ant_count {
      if islet.gap_to(ants.bodies[ant].at) >= clearance { continue }
      match ants.colony.roles[ant] {
        :hull | :swimming => islet.stop(edit ants.bodies[ant])
        :riding(host) => if islet.gap_to(ants.bodies[ant].at) < 0 {
          ants.bodies[ant].hop_to(islet.rim(ants.bodies[host].at))
        }
        :ashore => {}
      }
    }
  }
}

fn Islet.stop(self, edit body: Body) {
  outward = @outward(body.at)
  body.at = @rim(body.at)
  body.velocity -= outward * min(body.velocity.dot(outward), 0)
}
