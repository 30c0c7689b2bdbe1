// A visitor to the page, who looks and points at spots of the map. Those are in the units of
// scenes.stet, so Amber's socket is at (27, 22) in any window, whichever way round the map is
// drawn.
import json
import shading { Vec2, vec2 }
import test_tabs { BrowserTab, TestColor, css, open_blank_tab, wait }
import ./layout { Layout, Rect }
import ./rules/drawing { Drawing }
import ./rules/link { SiteId }
import ./rules/plan { Plan }
import ./scenes { Scene }

// What a press may land on. A step fails if it expects the bare map, and a button is in the way.
const bare_map = "canvas"
pub const anything = ".app"

pub data Visitor { tab: BrowserTab, scene: Scene = :butterfly }

// Drawing is slow in a test, so it's off except while the visitor looks.
pub fn arrive(width: Int = 900, height: Int = 600, has_touch: Bool = false) -> Visitor {
  tab = open_blank_tab()
  tab.add_gpu()
  if has_touch { tab.add_touch_screen() }
  tab.resize(width, height)
  tab.set_frame_rate(10)
  tab.set_gpu_drawing(false)
  tab.visit("/")
  Visitor { tab }
}

// The show is playing.
pub fn arrive_at(scene: Scene) -> Visitor {
  var visitor = arrive()
  visitor.choose(scene)
  wait(200ms)
  visitor
}

// Paused at beat 30, where the scene opens.
pub fn arrive_paused(
  scene: Scene,
  width: Int = 900,
  height: Int = 600,
  has_touch: Bool = false,
) -> Visitor {
  var visitor = arrive(width: width, height: height, has_touch: has_touch)
  visitor.tab.click("Pause")
  visitor.choose(scene)
  wait(200ms)
  visitor
}

// The same, on a map that was saved on an earlier visit. It `is_shown` if it came from Show me.
pub fn arrive_with_map(scene: Scene, plan: Plan, is_shown: Bool = false) -> Visitor {
  var saved = Saved {}
  saved.drawings[scene.name] = Drawing.of(plan)
  if is_shown { saved.shown.push(scene.name) }

  var visitor = arrive_paused(:butterfly)
  visitor.tab.store(:local, "maps", json.encode(saved))
  visitor.choose(scene)
  wait(200ms)
  visitor
}

pub fn Visitor.choose(edit self, scene: Scene) {
  @tab.click(css("[role=tab]", showing: scene.title))
  @scene = scene
}

// ## Reading the page

// How long a whole show takes on this map, and by plain forwarding.
pub fn Visitor.figures(self) -> List<Text> { @tab.texts(css(".runner b")) }

// The beat, any cable that's left, and any goal.
pub fn Visitor.facts(self) -> List<Text> { @tab.texts(css(".facts span")) }

pub fn Visitor.score(self) -> List<Text> { @figures() + @facts() }

// All that the page says about a map, apart from what's moving on it.
pub fn Visitor.map_facts(self) -> List<Text> {
  @tab.texts(css(".relay[aria-pressed=true], .runner b, .facts span:not(:first-child)"))
      .map(text => text.cut(' ').0)
    + ["{@tab.count(css(".relay"))} relays"]
}

pub fn Visitor.stars(self) -> Int { @tab.count(css(".star")) }

pub fn Visitor.relay_labels(self) -> List<Text> { @tab.texts(css(".relay")) }

pub fn Visitor.report_titles(self) -> List<Text> { @tab.texts(css(".report h2")) }

// What's said over the map, which is nothing until the show has ended.
pub fn Visitor.message(self) -> List<Text> { @tab.texts(css(".verdict p")) }

// ## Stepping

pub fn Visitor.step(self, beats: Int) {
  for _ in 0..beats { @tab.press("n") }
}

pub fn Visitor.step_to(self, beat: Int) {
  now = @facts()[0].strip_prefix("Beat ")?.to_int() else panic("the score doesn't give the beat")
  @step(beat - now)
}

pub fn Visitor.play_until_it_ends(self) {
  while @message().is_empty() { @step(1) }
}

// ## Looking at the canvas

// Lets two frames be drawn, which takes half a beat.
pub fn Visitor.look(self) {
  @tab.set_gpu_drawing(true)
  wait(200ms)
  @tab.set_gpu_drawing(false)
}

pub fn Visitor.color(self, x: F32, y: F32) -> TestColor {
  pixel = @pixel_in(bare_map, x, y)
  @tab.color_at(css(bare_map), F64(pixel.x), F64(pixel.y))
}

// The colors at every half unit along a line that runs to the right.
pub fn Visitor.scan(self, x: F32, y: F32, length: Int) -> List<TestColor> {
  List.filled_by(2 * length, k => @color(x + F32(k) / 2, y))
}

pub fn is_near(color: TestColor, hex: Int) -> Bool {
  (color.r - hex / 65536).abs() + (color.g - hex / 256 % 256).abs() + (color.b - hex % 256).abs()
    < 12
}

pub fn brightness(color: TestColor) -> Int { (color.r + color.g + color.b) / 3 }

pub fn is_amber(color: TestColor) -> Bool { color.r > 190 and color.g > 120 and color.b < 90 }

pub fn is_azure(color: TestColor) -> Bool { color.b > 190 and color.g > 120 and color.r < 90 }

// ## Pointing

pub fn Visitor.point(self, x: F32, y: F32, on: Str = bare_map) {
  pixel = @pixel_in(on, x, y)
  @tab.point_at(css(on), F64(pixel.x), F64(pixel.y))
}

pub fn Visitor.finger_down(self, finger: Int, x: F32, y: F32, on: Str = bare_map) {
  pixel = @pixel_in(on, x, y)
  @tab.finger_down(css(on), F64(pixel.x), F64(pixel.y), finger: finger)
}

pub fn Visitor.finger_move(self, finger: Int, x: F32, y: F32) {
  pixel = @pixel_in(anything, x, y)
  @tab.finger_move(css(anything), F64(pixel.x), F64(pixel.y), finger: finger)
}

pub fn Visitor.tap(self, x: F32, y: F32, on: Str = bare_map, by_finger: Bool = false) {
  @drag(x, y, x, y, on: on, by_finger: by_finger)
}

pub fn Visitor.drag(
  self,
  x: F32,
  y: F32,
  to_x: F32,
  to_y: F32,
  on: Str = bare_map,
  by_finger: Bool = false,
) {
  if by_finger {
    @finger_down(1, x, y, on: on)
    @finger_move(1, to_x, to_y)
    @tab.finger_up()
  } else {
    @point(x, y, on: on)
    @tab.pointer_down()
    @point(to_x, to_y, on: on)
    @tab.pointer_up()
  }
}

// Presses, and holds still for a second.
pub fn Visitor.hold(self, x: F32, y: F32) {
  @point(x, y)
  @tab.pointer_down()
  wait(1s)
}

pub fn Visitor.hold_and_drag(self, x: F32, y: F32, to_x: F32, to_y: F32) {
  @hold(x, y)
  @point(to_x, to_y)
  @tab.pointer_up()
}

// Moves the keyboard's cursor by this much, in steps of 10 and then of 2.
pub fn Visitor.steer(self, x: Int, y: Int) {
  for (distance, forward, back) in [(x, "right", "left"), (y, "down", "up")] {
    key = if distance > 0 { forward } else { back }
    for _ in 0..distance.abs() / 10 { @tab.press("shift+{key}") }
    for _ in 0..distance.abs() % 10 / 2 { @tab.press(key) }
  }
}

// Taps the label of the relay that has this number in its name.
pub fn Visitor.switch_relay(self, number: Int) { @tab.click("Relay {number} blends") }

// Taps a stadium's name, and lets the map make room.
pub fn Visitor.ask(self, stadium: Str) {
  @tab.click(css(".pill.screen", showing: stadium))
  wait(300ms)
}

// ## The saved maps

// This is apart from the page's own type, so that the tests notice if the format changes.
data Saved is json.Json { drawings: Map<Text, Drawing> = Map(), shown: List<Text> = [] }

pub fn Visitor.saved_text(self) -> Text? { @tab.stored(:local, "maps") }

// The scene's map, as a reload would find it.
pub fn Visitor.saved_map(self) -> Plan {
  text = @saved_text() else return @scene.plan()
  saved = json.decode<Saved>(text)
  drawing = saved.drawings.get(@scene.name) else return @scene.plan()
  drawing.on(@scene.plan()) else panic("the saved map is unusable")
}

pub fn Visitor.has_saved(self, plan: Plan) -> Bool { Drawing.of(@saved_map()) == Drawing.of(plan) }

// Each link of the saved map, as the numbers of its two sites.
pub fn Visitor.links(self) -> List<(SiteId, SiteId)> { links_of(@saved_map()) }

pub fn links_of(plan: Plan) -> List<(SiteId, SiteId)> {
  plan.wires.map(wire => (wire.from, wire.to))
}

// ## Measuring

// The canvas's corner in the window, and the map's layout on it. The page measures in whole pixels.
fn Visitor.measure(self) -> (Vec2, Layout) {
  boxes = @boxes(".stage, canvas, .report")
  sizes = boxes.map(box => (box.half * 2).map(side => side.round()))
  (full, has_report) = (Layout(@scene.plan(), sizes[0]), boxes.size == 3)
  (boxes[1].center - boxes[1].half, if has_report { full.beside_report(sizes[1]) } else { full })
}

pub fn Visitor.layout(self) -> Layout { @measure().1 }

// Where a spot is, in pixels from the corner of `bare_map` or of `anything`.
fn Visitor.pixel_in(self, element: Str, x: F32, y: F32) -> Vec2 {
  (corner, layout) = @measure()
  pixel = layout.to_window(layout.turn(vec2(x, y)))
  if element == bare_map { pixel } else { corner + pixel }
}

// The spot that's at this pixel of the window, which may be off the map.
pub fn Visitor.spot_at(self, pixel: Vec2) -> Vec2 {
  (corner, layout) = @measure()
  layout.turn(layout.from_window(pixel - corner))
}

// The spot that's under the middle of this element.
pub fn Visitor.spot_of(self, target: Str) -> Vec2 {
  box = @tab.bounding_box(target)
  @spot_at(vec2(F32(box.x + box.width / 2), F32(box.y + box.height / 2)))
}

// Where one of the layout's rectangles is in the window, in pixels.
pub fn Visitor.in_window(self, part: Rect) -> Rect {
  (corner, layout) = @measure()
  Rect {
    center: corner + layout.to_window(part.center),
    half: part.half * layout.pixels_per_unit(),
  }
}

// Where these elements are in the window, in pixels.
pub fn Visitor.boxes(self, selector: Literal) -> List<Rect> {
  @tab.bounding_boxes(css(selector)).map(box => {
    half = vec2(F32(box.width), F32(box.height)) / 2
    Rect { center: vec2(F32(box.x), F32(box.y)) + half, half }
  })
}

pub fn are_apart(a: Rect, b: Rect) -> Bool {
  not Rect { center: a.center, half: a.half + b.half }.has(b.center)
}
