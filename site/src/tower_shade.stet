// The dark inside of the tower, and the shadow that it casts. Each ant in it adds a blot to both.
import graphics { Fragment }
import shading { Quad, Rgba, Vec2, rgb, rgba, smoothstep, vec2 }
import ./ants { Ants }
import ./shore { Shore }
import ./water { shadow_fall }

// `at` is on the ground below the ant, and `inward` leads from there toward the tower's axis.
pub data Blot { at: Vec2, height: F32, inward: Vec2 }

pub fn blots(ants: Ants, shore: Shore) -> List<Blot> {
  var found = List<Blot>()
  tower = shore.tower else return found
  for ant, role in ants.colony.roles {
    if role is not :ashore or shore.chores[ant] is not :climbing(..) | :bearing(..) { continue }
    body = ants.bodies[ant]
    found.push(Blot { at: body.at, height: body.height, inward: tower.foot - body.at })
  }

  found
}

pub fn Blot.core_quad(self) -> Quad {
  Quad.square(@at + @inward * 0.2 - vec2(0, @height), 0.6 + @inward.length() * 0.2)
}

pub fn Blot.shadow_quad(self) -> Quad { Quad.square(@at + shadow_fall * (@height * 1.1 + 1), 2) }

pub fn core_at(pixel: Fragment) -> Rgba { rgb(0.035, 0.008, 0.004).with_alpha(falloff(pixel)) }

pub fn shadow_at(pixel: Fragment) -> Rgba { rgba(0, 0, 0, falloff(pixel) * 0.2) }

fn falloff(pixel: Fragment) -> F32 { smoothstep(1, 0.3, (pixel.uv * 2 - 1).length()) }
