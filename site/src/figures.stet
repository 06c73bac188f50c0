// Turns the colony into lists of figures to draw.
import shading { Vec2, direction, random, sin, smoothstep, vec2 }
import ./anatomy { Figure }
import ./ants { Ants }
import ./brood
import ./colony { YoungId }
import ./grips { AntId, ant_count }
import ./shore { Shore }

// The raft and the swimmers, in the order that they're drawn, from the lowest up.
pub fn on_water(ants: Ants, painted: AntId? = none) -> List<Figure> {
  var figures = List<Figure>()
  for ant in 0..ant_count {
    if ants.is_hull(ant) { figures.push(figure_of(ants, ant, painted)) }
  }

  for ant, role in ants.colony.roles {
    if role is :riding(_) | :swimming and ant != painted {
      figures.push(figure_of(ants, ant, painted))
    }
  }

  // Riders walk over one another, but none hides the painted one.
  if painted is some(ant) and ants.colony.roles[ant] is :riding(_) | :swimming {
    figures.push(figure_of(ants, ant, painted))
  }

  add_young(edit figures, ants, are_ashore: false)
  figures
}

fn add_young(edit figures: List<Figure>, ants: Ants, are_ashore: Bool = true) {
  for young, cradle in ants.colony.young {
    is_ashore =
      cradle is :on_land(_) or (cradle is :carried(ant) and ants.colony.roles[ant] is :ashore)
    if is_ashore == are_ashore { figures.push(young_figure(ants, young)) }
  }
}

// The tower is drawn from back to front, and shaded so that it looks round.
pub fn ashore(ants: Ants, shore: Shore, painted: AntId? = none) -> List<Figure> {
  var layered = List<(F32, Figure)>()
  for ant, role in ants.colony.roles {
    if role is not :ashore { continue }
    (nearness, light) = match shore.chores[ant] {
      :bearing(storey, angle) => (sin(angle) + storey * 0.3 + random(ant) * 0.3, tower_light(angle))
      :climbing(_, _, angle) => (sin(angle) * 2, tower_light(angle) * 1.4)
      else => ((ants.bodies[ant].at.y - (shore.tower?.foot.y else 0)) / 3, F32(0.9))
    }

    layered.push((nearness, Figure { ..figure_of(ants, ant, painted), light }))
  }

  var figures = layered.sorted_by(pair => pair.0).map(pair => pair.1)
  add_young(edit figures, ants)
  figures
}

fn tower_light(angle: F32) -> F32 {
  0.22 + smoothstep(-0.7, 1, direction(angle).dot(vec2(-0.8, 0.6))) * 0.85
}

// The places of the ants that are in the water.
pub fn afloat(ants: Ants) -> List<Vec2> {
  var places = List<Vec2>()
  for ant, role in ants.colony.roles {
    if role is :hull | :swimming { places.push(ants.bodies[ant].shown_at()) }
  }

  places
}

fn young_figure(ants: Ants, young: YoungId) -> Figure {
  facing = if ants.colony.young[young] is :carried(ant) {
    ants.bodies[ant].facing.perpendicular()
  } else {
    direction(F32(young))
  }

  at = brood.place_of(ants, young)
  size = 0.8 + random(young) * 0.35
  Figure { is_young: true, at, facing, size, stride: 0, light: 1, tint: random(young + 99) }
}

// Workers come in many sizes, and a few are much larger than the rest.
fn figure_of(ants: Ants, ant: AntId, painted: AntId?) -> Figure {
  body = ants.bodies[ant]
  Figure {
    is_painted: ant == painted,
    at: body.shown_at(),
    facing: body.facing,
    size: 0.95 + random(ant).powi(5) * 0.4,
    stride: body.stride + F32(ant),
    light: 0.22 + body.rise * 0.78,
    tint: random(ant + ant_count),
  }
}
