// The page: it passes input to the world, steps it 60 times a second, and draws it on each frame.
import browser
import gpu
import graphics
import shading { vec2 }
import widgets/shortcuts
import widgets/tooltips { Tooltips }
import ./ants { step_seconds }
import ./colony { Census }
import ./hand { Pointer, Tool }
import ./panels { Tally, Toolbar }
import ./scene
import ./world { World }

// Water is costly to shade, so a very large screen gets fewer pixels than it has.
const most_pixels = 2_600_000

var screen: HTMLCanvasElement? = none
var has_gpu: Bool? = none
var tool = Tool.stir
var pointer = Pointer {}
var census: Census? = none

var keys = shortcuts.Listener()

const commands = List.filled_by(Tool.all.size, k => shortcuts.Command {
  id: Tool.all[k],
  label: panels.label_of(Tool.all[k]),
  keys: "{k + 1}",
})

fn follow(event: PointerEvent, is_pressed: Bool) {
  uv = vec2(F32(event.x / max(event.width, 1.0)), F32(event.y / max(event.height, 1.0)))
  @pointer = Pointer { uv, is_pressed, tool: @tool }
}

// A browser may take its GPU away, as after a long sleep, and then have none for a while.
task find_gpu {
  loop {
    @has_gpu = await gpu.start()
    if @has_gpu == true {
      await gpu.lost()
      @has_gpu = none
    }

    await sleep(2s)
  }
}

task play {
  run while @has_gpu == true and @screen is some(canvas)

  var world = World.new(1)
  var last_frame = await Window.next_frame(), unspent = step_seconds / 4
  loop {
    now = await Window.next_frame()

    // Steps are all the same length. A hidden tab gets no frames, so the gap is limited.
    unspent = min(unspent + F32((now - last_frame) / 1000.0), 4.25 * step_seconds)
    last_frame = now
    graphics.resize_to_display(canvas, most_pixels)
    world.resize(F32(canvas.width) / F32(max(canvas.height, 1)))
    while unspent >= step_seconds {
      world.step(@pointer)
      if world.ants.steps % 12 == 1 { @census = world.ants.census }
      unspent -= step_seconds
    }

    scene.draw(world, canvas)
  }
}

view Page() {
  <main
    class="dark"
    on.keydown={if @keys.press(event, commands) is some(chosen) { @tool = chosen }}
  >
    <canvas
      role="img"
      aria-label="A raft of fire ants drifts down a flooded meadow, seen from above."
      on.mount={@screen = element}
      on.pointerdown={follow(event, true)}
      on.pointermove={follow(event, @pointer.is_pressed)}
      on.pointerup={follow(event, false)}
      on.pointercancel={follow(event, false)}
    ></canvas>
    <header>
      <hgroup><h1>"The Raft Looks for Land"</h1></hgroup>
      if @census is some(census) { <Tally census={census}/> }
    </header>
    <Toolbar tool={edit @tool}/>
    <Tooltips/>
    if @has_gpu == false {
      <p class="alert">"This page needs a browser that has WebGPU."</p>
    }
  </main>
}
