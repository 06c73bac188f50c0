// The words and buttons that lie over the picture.
import icons { Icon }
import page
import shading { Vec2 }
import ./camera { Panels }
import ./colony { Census }
import ./hand { Tool }
import ./orders { Order }
import ./stones { Obstacle }

// How much of the window the panels cover just now. However small it is, the camera is left a
// fifth.
pub fn measure() -> Panels {
  height = max(page.rect("#water")?.height else 0.0, 1.0)
  top = max(bottom_of("hgroup"), bottom_of(".tally"))
  bottom = height - ((page.rect(".hint:not(.faded)") else page.rect(".tools"))?.y else height)
  whole = max(height, (top + bottom) / 0.8)
  Panels { top: F32(top / whole), bottom: F32(bottom / whole) }
}

fn bottom_of(selector: Str) -> F64 { page.rect(selector).map(box => box.y + box.height) else 0.0 }

pub view Tally(census: Census) {
  <dl class="tally" aria-label="Where the ants are">
    <Count label="Hull" count={census.hull}/>
    <Count label="Riding" count={census.riding}/>
    <Count label="Swimming" count={census.swimming}/>
    <Count label="Ashore" count={census.ashore}/>
    <Count label="In all" count={census.hull + census.riding + census.swimming + census.ashore}/>
  </dl>
}

view Count(label: Str, count: Int) {
  <div class.zero={count == 0}><dt>{label}</dt><dd>{count.with_commas()}</dd></div>
}

// A ring that shows where the keyboard will press.
pub view Aim(uv: Vec2) {
  <div class="aim" style.left="{F64(uv.x) * 100}%" style.top="{F64(uv.y) * 100}%"></div>
}

table hint_for(tool: Tool) -> Str {
  :stir  => "Drag through the water to stir the current."
  :grass => "Touch the water near the raft to offer a stem."
  :leaf  => "Draw the leaf across the raft to cut it."
  :stone => "Touch open water to drop a stone in the raft's way."
  :paint => "Touch an ant to paint it, and follow it in a close-up."
}

table excuse_for(obstacle: Obstacle) -> Str {
  :ant   => "That's too near the ants to drop a stone."
  :bank  => "That's too near the bank to drop a stone."
  :stone => "That's too near another stone to drop one."
}

fn icon_of(tool: Tool) -> icons.Drawing {
  match tool {
    :stir => icons.waves
    :grass => icons.wheat
    :leaf => icons.leaf
    :stone => icons.stone
    :paint => icons.paintbrush
  }
}

pub view Toolbar(
  edit tool: Tool,
  edit is_close_up: Bool,
  shows_keys: Bool,
  is_raining: Bool,
  refusal: Obstacle?,
  on.rain,
) {
  var shows_hint = true
  live obstacle = if @tool == :stone { refusal } else { none }

  // A hint is only needed for a while, and would hide the foot of the tower.
  task fade_hint {
    restart on @tool, shows_keys

    @shows_hint = true
    await sleep(12s)
    @shows_hint = false
  }

  <footer>
    <p class="hint" class.faded={not @shows_hint and @obstacle is none} aria-live="polite">
      if @obstacle is some(obstacle) { {excuse_for(obstacle)} } else { {hint_for(@tool)} }
      if shows_keys { " Aim with the arrow keys, and hold Space to press." }
    </p>
    <div class="tools" role="group" aria-label="Tools">
      for choice in Tool.all {
        order = Order.choose(choice)
        <button
          aria-pressed={choice == @tool}
          data-tip={order.label()}
          data-tip-keys={order.key_cap()}
          on.click={@tool = choice}
        >
          <Icon name={icon_of(choice)}/>
          {order.label()}
        </button>
      }
      <button
        disabled={is_raining}
        data-tip="Raise the water"
        data-tip-keys={Order.rain.key_cap()}
        on.click={on.rain()}
      >
        <Icon name={icons.cloud_rain}/>
        {Order.rain.label()}
      </button>
      <button
        aria-label={Order.zoom.label()}
        aria-pressed={@is_close_up}
        data-tip={Order.zoom.label()}
        data-tip-keys={Order.zoom.key_cap()}
        on.click={@is_close_up = not @is_close_up}
      >
        <Icon name={icons.zoom_in}/>
      </button>
    </div>
  </footer>
}
