// Draws the world, from the river's bed upward.
import browser
import gpu
import graphics { Frame }
import shading { black, transparent }
import ./figures
import ./water { Moment }
import ./world { World }

pub fn draw(world: World, canvas: HTMLCanvasElement) {
  var frame = Frame.new(canvas)
  view = world.camera.view()
  moment = Moment { view, pixel: view.size.y / F32(frame.height), time: F32(world.time), level: 0 }

  bed = frame.render_to_texture(frame.width, frame.height, transparent, (edit pass) => {
    pass.camera = view
    pass.fill(pixel => water.ground(pixel.position_2d()))
  })

  frame.render_to_screen(black, (edit pass) => {
    pass.camera = view
    pass.fill(pixel => water.over_ground(pixel, bed, moment))
    pass.draw_quads(
      gpu.Buffer.of(figures.of(world.ants)),
      :premultiplied,
      figure => figure.quad(),
      (pixel, figure) => figure.color_at(pixel, moment),
    )
  })
}
