// The page: it passes input to the world, steps it 60 times a second, and draws it on each frame.
import browser
import gpu
import graphics
import shading { Vec2, saturate, vec2 }
import widgets/shortcuts
import widgets/tooltips { Tooltips }
import ./ants { step_seconds }
import ./hand { Tool }
import ./news { News, is_news_due }
import ./orders { Order, commands }
import ./panels { Aim, Tally, Toolbar }
import ./scene
import ./strokes { Strokes }
import ./world { World }

// Water is costly to shade, so a very large screen gets fewer pixels than it has.
const most_pixels = 2_600_000

// The keyboard is one more pointer, with an id that the browser gives to no mouse or finger.
const keyboard = -1

// An arrow key moves the aim this much of the way across the window.
const aim_step: F32 = 0.03

var screen: HTMLCanvasElement? = none
var has_gpu: Bool? = none
var tool = Tool.stir
var is_close_up = false
var strokes = Strokes()
var aim: Vec2 = vec2(0.5, 0.5)
var shows_aim = false
var wants_rain = false
var news: News? = none

var keys = shortcuts.Listener()

fn obey(order: Order) {
  match order {
    :choose(chosen) => @tool = chosen
    :rain => @wants_rain = true
    :zoom => @is_close_up = not @is_close_up
  }
}

fn hear_key(event: KeyEvent) {
  if @keys.press(event, commands) is some(order) and not event.repeat { obey(order) }
  if event.ctrl or event.alt or event.meta { return }

  way = way_of(event.key) else return
  event.prevent_default()
  @aim = (@aim + way * aim_step).map(saturate)
  @shows_aim = true
  @strokes.move(keyboard, @aim)
  Window.focus("water")  // Or else Space would press whichever button has the focus.
}

table way_of(key: Str) -> Vec2? {
  "ArrowLeft"  => vec2(-1, 0)
  "ArrowRight" => vec2(1, 0)
  "ArrowUp"    => vec2(0, -1)
  "ArrowDown"  => vec2(0, 1)
  else         => none
}

fn uv_of(event: PointerEvent) -> Vec2 {
  vec2(F32(event.x / max(event.width, 1.0)), F32(event.y / max(event.height, 1.0)))
}

// The world waits while there's no GPU, and strokes mustn't pile up for it.
fn press(id: Int, uv: Vec2) {
  if @has_gpu == true { @strokes.press(id, uv, @tool) }
}

// A browser may take its GPU away, as after a long sleep, and then have none for a while.
task find_gpu {
  loop {
    @has_gpu = await gpu.start()
    if @has_gpu == true {
      await gpu.lost()
      @has_gpu = none
    }

    await sleep(2s)
  }
}

task play {
  run while @screen is some(canvas)

  var world = World.new(Random.below(1_000_000))
  var last_frame = await Window.next_frame(), unspent = step_seconds / 4
  loop {
    now = await Window.next_frame()

    // Steps are all the same length. A hidden tab gets no frames, so the gap is limited.
    unspent = min(unspent + F32((now - last_frame) / 1000.0), 4.25 * step_seconds)
    last_frame = now

    // The world keeps nothing on the GPU, so it can just wait while there isn't one.
    if @has_gpu != true { continue }

    graphics.resize_to_display(canvas, most_pixels)
    world.set_view(
      F32(canvas.width) / F32(max(canvas.height, 1)),
      @is_close_up,
      panels: panels.measure(),
    )
    if replace(edit @wants_rain, false) { world.start_rain() }
    while unspent >= step_seconds {
      world.step(@strokes.next())
      if is_news_due(world) { @news = News.of(world) }
      unspent -= step_seconds
    }

    scene.draw(world, canvas)
  }
}

view Page() {
  <main class="dark" on.keydown={hear_key(event)}>
    <canvas
      id="water"
      role="application"
      tabindex="0"
      aria-label="A raft of fire ants drifts down a flooded meadow, seen from above."
      on.mount={@screen = element}
      on.pointerdown={
        @shows_aim = false
        if event.button == 0 { press(event.id, uv_of(event)) }
      }
      on.pointermove={@strokes.move(event.id, uv_of(event))}
      on.pointerup={@strokes.lift(event.id)}
      on.pointercancel={@strokes.lift(event.id)}
      on.keydown.space.prevent={
        @shows_aim = true
        if not event.repeat { press(keyboard, @aim) }
      }
      on.keyup={
        if event.key == "Tab" { @shows_aim = true }
        if event.key == " " { @strokes.lift(keyboard) }
      }
      on.blur={
        @shows_aim = false
        @strokes.lift(keyboard)
      }
    ></canvas>
    if @shows_aim { <Aim uv={@aim}/> }
    <header>
      <hgroup>
        <h1>"The Raft Looks for Land"</h1><p role="status">{@news?.headline else ""}</p>
        if @news?.your_ant is some(line) { <p class="your-ant" role="status">{line}</p> }
      </hgroup>
      if @news is some(news) { <Tally census={news.census}/> }
    </header>
    <Toolbar
      tool={edit @tool}
      is_close_up={edit @is_close_up}
      shows_keys={@shows_aim}
      is_raining={@news?.is_raining == true}
      refusal={@news?.refusal}
      on.rain={obey(:rain)}
    />
    <Tooltips/>
    if @has_gpu == false {
      <p class="alert">"This page needs a browser that has WebGPU."</p>
    }
  </main>
}
