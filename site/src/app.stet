// The page: it finds a GPU, and advances and draws the show on each frame.
import browser
import gpu
import graphics
import shading { vec2 }
import widgets/tabs
import widgets/toasts
import widgets/tooltips
import ./controls { Controls }
import ./draw/hubs { Hub }
import ./draw/painter { Painter }
import ./draw/sketch { Mark }
import ./hand
import ./keyboard
import ./labels/labels { Labels }
import ./lens { Lens }
import ./player
import ./pointer
import ./report { Report }
import ./scenes { Scene }
import ./score { Score, Verdict }
import ./stage
import ./stars

// A hidden tab gets no frames, so a longer gap than this counts as a pause.
const longest_frame_seconds = 0.25

var screen: HTMLCanvasElement? = none
var has_gpu: Bool? = none

// A browser may take its GPU away, as after a long sleep, and then have none for a while.
task find_gpu {
  loop {
    @has_gpu = await gpu.start()
    if @has_gpu == true {
      await gpu.lost()
      @has_gpu = none
    }

    await sleep(2s)
  }
}

task play {
  run while @has_gpu == true and @screen is some(canvas)

  var painter = new_painter()
  var last_frame = await Window.next_frame(), seconds = 0.0
  loop {
    now = await Window.next_frame()
    gap = min((now - last_frame) / 1000.0, longest_frame_seconds)
    (last_frame, seconds) = (now, seconds + gap)

    graphics.resize_to_display(canvas)
    whole = canvas.closest(".stage") else panic("the canvas isn't on the stage")
    stage.resize(
      vec2(F32(whole.client_width), F32(whole.client_height)),
      vec2(F32(canvas.client_width), F32(canvas.client_height)),
    )
    player.advance(gap)
    if painter.is_stale(player.show, stage.layout, stage.watched) { painter = new_painter() }

    painter.draw(canvas, marks(), carried_hub(), seconds, player.phase)
  }
}

fn new_painter() -> Painter {
  glowing = if stage.watched_bottleneck is some(:narrowest(cut)) { cut.wires } else { [] }
  Painter(player.show, stage.layout, stage.watched, glowing)
}

fn marks() -> List<Mark> {
  if hand.drag is some(drag) {
    return sketch.drag_marks(drag, player.current_map, stage.layout)
  }

  sketch.hover_marks(hand.target, player.current_map, stage.layout)
}

fn carried_hub() -> Hub? {
  hubs.lifted(try hand.carried, (try hand.drag).to, stage.layout)
}

// A report is of one scene's stadium, so it can't stay open into another.
fn choose(scene: Scene) {
  if scene != player.scene { stage.close_report() }
  player.choose(scene)
}

view Page() {
  <pointer.WholePage class="app dark" on.keydown={controls.press_key(event)}>
    <header>
      <h1>"Packets That Share a Ride"</h1>
      <tabs.Tabs
        id="scenes"
        aria-label="Scenes"
        items={Scene.all}
        selected={player.scene}
        on.select={choose(value)}
      >
        view label(scene) {
          {scene.title}
          if stars.is_solved(scene) {
            <span class="star" role="img" aria-label="solved">" ★"</span>
          }
        }
      </tabs.Tabs>
    </header>
    <tabs.Panel id="scenes" class="stage" class.upright={stage.layout.is_upright()}>
      <pointer.MapArea class="map"><CityMap/></pointer.MapArea>
      if stage.watched is some(stadium) { <Report key={stadium} stadium={stadium}/> }
    </tabs.Panel>
    <footer>
      <p class="story">{scenes.story(player.scene)}</p>
      <Score/>
      <Controls/>
    </footer>
    <toasts.ToastList/>
    <tooltips.Tooltips/>
  </pointer.WholePage>
}

view CityMap() {
  <pointer.Canvas
    role="application"
    tabindex="0"
    aria-describedby="map-keys"
    aria-label="A city at night, where beads travel along links from picture sources to stadium screens."
    class.pointing={hand.target != :ground}
    class.carrying={hand.carried is not none}
    on.mount={@screen = element}
    on.keydown={if @has_gpu == true { keyboard.press_key(event) }}
    on.blur={keyboard.give_up_cursor_and_drag()}
  />
  <p id="map-keys">
    "Arrows move, faster with Shift. Enter taps. Space starts and ends a drag. M lifts your relay."
  </p>
  if @has_gpu == true {
    <Labels/>
    <Verdict/>
    <Lens/>
  } else if @has_gpu == false {
    <p class="no-gpu">"This page needs a browser that has WebGPU."</p>
  }
}
