// Draws the world, from the river's bed upward.
import browser
import gpu
import graphics { Frame, RenderPass, Texture }
import shading { Quad, Vec2, black, transparent }
import ./anatomy { Figure }
import ./blades { Blade }
import ./boulders { Boulder }
import ./figures
import ./meadow
import ./paint
import ./sky
import ./surface
import ./tower_shade { Blot }
import ./water { Moment }
import ./world { World }

pub fn draw(world: World, canvas: HTMLCanvasElement) {
  var frame = Frame.new(canvas)
  view = world.camera.view()
  moment = Moment {
    view,
    pixel: view.size.y / F32(frame.height),
    time: F32(world.time),
    level: world.weather.level,
    gloom: world.weather.gloom,
  }

  blots = gpu.Buffer.of(tower_shade.blots(world.ants, world.shore))
  boulders = gpu.Buffer.of(world.stones.all.map(stone => Boulder.of(stone, moment.level)))
  plants = meadow.visible(moment)
  bed = frame.render_to_texture(frame.width, frame.height, transparent, (edit pass) => {
    pass.camera = view
    pass.fill(pixel => water.ground(pixel.position_2d()))
    draw_blades(edit pass, plants, moment)
  })

  (width, height) = (frame.width / 2 + 1, frame.height / 2 + 1)
  relief = frame.render_to_texture(width, height, transparent, (edit pass) => {
    pass.camera = view
    draw_relief(edit pass, world, blots)
    draw_wakes(edit pass, boulders, moment)
  })

  frame.render_to_screen(black, (edit pass) => {
    pass.camera = view
    pass.fill(pixel => water.over_ground(pixel, bed, relief, moment))
    draw_drowned_stones(edit pass, boulders, relief, moment)
    draw_flecks(edit pass, world, relief, moment)
    draw_dry_stones(edit pass, boulders, moment)
    draw_figures(edit pass, figures.on_water(world.ants, painted: world.paint?.ant), moment)
    draw_blades(edit pass, gpu.Buffer.of(stem_blades(world)), moment)
    draw_tower_core(edit pass, blots)
    draw_figures(
      edit pass,
      figures.ashore(world.ants, world.shore, painted: world.paint?.ant),
      moment,
    )
    draw_leaf(edit pass, world, moment)
    pass.fill_with_alpha(:multiply, pixel => sky.light_at(pixel, moment).opaque())
    if moment.gloom > 0.01 {
      pass.fill_with_alpha(:alpha, pixel => sky.rain_at(pixel, moment))
    }

    draw_paint_ring(edit pass, world, moment)
  })
}

fn draw_relief(edit pass: RenderPass, world: World, blots: gpu.Buffer<Blot>) {
  pass.draw_quads(
    gpu.Buffer.of(world.surface.rings),
    :sum,
    ring => Quad.square(ring.at, ring.reach + 0.4),
    (pixel, ring) => ring.relief_at(pixel.position_2d()),
  )
  pass.draw_quads(
    gpu.Buffer.of(figures.afloat(world.ants)),
    :sum,
    at => Quad.square(at, surface.dimple_radius),
    (pixel, at) => surface.dimple_at(pixel.position_2d() - at),
  )
  pass.draw_quads(
    blots,
    :sum,
    blot => blot.shadow_quad(),
    (pixel, _) => tower_shade.shadow_at(pixel),
  )
}

fn draw_wakes(edit pass: RenderPass, boulders: gpu.Buffer<Boulder>, moment: Moment) {
  pass.draw_quads(
    boulders,
    :sum,
    boulder => boulder.wake_quad(),
    (pixel, boulder) => boulder.relief_at(pixel.position_2d(), moment.time),
  )
}

fn draw_drowned_stones(
  edit pass: RenderPass,
  boulders: gpu.Buffer<Boulder>,
  relief: Texture,
  moment: Moment,
) {
  pass.draw_quads(
    boulders,
    :premultiplied,
    boulder => boulder.quad(),
    (pixel, boulder) => boulder.drowned_at(pixel, relief, moment),
  )
  pass.draw_quads(
    boulders,
    :premultiplied,
    boulder => boulder.wake_quad(),
    (pixel, boulder) => boulder.foam_at(pixel.position_2d(), relief, moment),
  )
}

fn draw_dry_stones(edit pass: RenderPass, boulders: gpu.Buffer<Boulder>, moment: Moment) {
  pass.draw_quads(
    boulders,
    :premultiplied,
    boulder => boulder.quad(),
    (pixel, boulder) => boulder.dry_at(pixel, moment),
  )
}

fn draw_tower_core(edit pass: RenderPass, blots: gpu.Buffer<Blot>) {
  pass.draw_quads(blots, :alpha, blot => blot.core_quad(), (pixel, _) => tower_shade.core_at(pixel))
}

fn draw_flecks(edit pass: RenderPass, world: World, relief: Texture, moment: Moment) {
  pass.draw_quads(
    gpu.Buffer.of(world.surface.flecks),
    :alpha,
    fleck => fleck.quad(),
    (pixel, fleck) => fleck.color_at(pixel, relief, moment),
  )
}

fn stem_blades(world: World) -> List<Blade> {
  var blades = List<Blade>()
  for stem in world.stems.all { stem.blade().add_with_seeds(edit blades) }
  if world.shore.tower is some(tower) and tower.size > 0.1 {
    tower.stalk().add_with_seeds(edit blades)
  }

  blades
}

fn draw_blades(edit pass: RenderPass, blades: gpu.Buffer<Blade>, moment: Moment) {
  pass.draw_quads(
    blades,
    :alpha,
    blade => blade.shadow().quad(),
    (pixel, blade) => blade.shade_at(pixel),
  )
  pass.draw_quads(
    blades,
    :alpha,
    blade => blade.quad(),
    (pixel, blade) => blade.color_at(pixel, moment.pixel * 0.7),
  )
}

fn draw_figures(edit pass: RenderPass, list: [Figure], moment: Moment) {
  pass.draw_quads(
    gpu.Buffer.of(list),
    :premultiplied,
    figure => figure.quad(),
    (pixel, figure) => figure.color_at(pixel, moment),
  )
}

fn draw_leaf(edit pass: RenderPass, world: World, moment: Moment) {
  pass.draw_quads(
    gpu.Buffer.of([world.leaf]),
    :premultiplied,
    leaf => leaf.quad(),
    (pixel, leaf) => leaf.color_at(pixel, moment),
  )
}

// It's drawn over everything, so that neither other ants nor the rain can hide it.
fn draw_paint_ring(edit pass: RenderPass, world: World, moment: Moment) {
  pass.draw_quads(
    gpu.Buffer.of(if world.painted_at() is some(at) { [at] } else { List<Vec2>() }),
    :premultiplied,
    at => paint.ring_quad(at, moment),
    (pixel, at) => paint.ring_at(pixel.position_2d() - at, moment),
  )
}
