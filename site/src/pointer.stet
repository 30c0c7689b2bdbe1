// Following a mouse or a finger. Every handler of their events is here.
//
// A press lands on the `Canvas` or on a `LabelButton`, which follows it until it's let go. Each of
// its events then bubbles up to the `MapArea` and the `WholePage`, which count the fingers.
import ./fingers
import ./gestures { Drag }
import ./hand
import ./keyboard
import ./labels/finding { is_over }
import ./player
import ./rules/link { SiteId }
import ./stage

// A finger can't hover, so a press that rests on a link or a bead for this long only opens the
// lens.
const long_press_ms = 600.0

// A press that's still for this long on a planted relay lifts it.
const time_to_lift = 600ms

// Which pointer began the drag, and when. No other can go on with it.
var dragging_id = 0
var pressed_at = 0.0

// ## What listens

pub view Canvas(...canvas) {
  <canvas
    on.pointerdown={press(event)}
    on.pointermove={move(event)}
    on.pointerup={release(event)}
    on.pointercancel={hand.give_up_drag()}
    on.pointerleave={leave()}
    // A tap can open a report under the finger, and the click that follows mustn't land on that.
    on.touchend.prevent={}
    // A touch screen opens a menu at a long press, which would end it just as a relay lifts.
    on.contextmenu={if is_on_planted_relay() { event.prevent_default() }}
    ...
  ></canvas>
}

// A label that takes its own taps. A drag that starts on it is a drag on the map.
pub view LabelButton(site: SiteId, children: view(), on.tap, ...button) {
  var was_tapped = true

  // A tap is left to the click that follows, so the map mustn't take it too.
  fn let_go(event: PointerEvent) {
    @was_tapped = event.id == @dragging_id and hand.drag is some(held) and held.is_tap()
    if @was_tapped { hand.give_up_drag() } else { release(event) }
    leave()
  }

  <button
    class="pill plain"
    on.pointerdown={press(event, button: site)}
    on.pointermove={if hand.drag is not none { move(event) }}
    on.pointerup={let_go(event)}
    on.pointercancel={hand.give_up_drag()}
    // A mouse clicks at the end of a drag too. A key's click has no count.
    on.click={if @was_tapped or event.click_count == 0 { on.tap() }}
    ...
  >
    children()
  </button>
}

// The canvas and its labels.
pub view MapArea(children: view(), ...div) {
  <div on.pointerdown={if event.touch { give_up_if_second_finger(event) }} ...>
    children()
  </div>
}

// A finger can land beside the map, or on a toast over it, and then slide on. And a press can end
// anywhere, since the label that it began on may have gone.
pub view WholePage(children: view(), ...div) {
  <div
    on.pointermove={
      if event.touch and is_over("canvas", (event.client_x, event.client_y)) {
        give_up_if_second_finger(event)
      }
    }
    on.pointerup={give_up_if_unfinished(event)}
    on.pointercancel={give_up_if_unfinished(event)}
    ...
  >
    children()
  </div>
}

// ## One press

// `button` is the site whose label was pressed, if that's a button. A browser may give a button a
// finger that's just outside it.
fn press(event: PointerEvent, button: SiteId? = none) {
  keyboard.give_up_cursor_and_drag()
  give_up_lost_touch(event)
  if event.button != 0 or is_bystander(event) { return }
  point = hand.point_at_pixel(event.client_x, event.client_y)
  label = if button is none { hand.label_at(point) } else { button }
  begun = Drag(point, player.current_map, stage.layout, label: label)
  hand.begin_drag(begun, on_button: button is not none)
  (@dragging_id, @pressed_at) = (event.id, event.time_stamp)
  lift_if_held()
}

action lift_if_held() {
  restart if running

  await sleep(time_to_lift)
  hand.hold()
}

fn move(event: PointerEvent) {
  keyboard.give_up_cursor_and_drag()
  if is_bystander(event) { return }

  // A finger can't hover, so one that isn't dragging is part of a pinch.
  if hand.drag is none and event.touch { return }
  hand.drag_to(hand.point_at_pixel(event.client_x, event.client_y))
}

fn release(event: PointerEvent) {
  if event.id != @dragging_id { return }
  move(event)
  was_looking = hand.equation is not none
  if event.touch { hand.point_nowhere() }
  would_widen = hand.drag?.meaning(player.current_map, stage.layout) is some(:widen(_))
  only_looked = (was_looking or would_widen) and event.time_stamp - @pressed_at > long_press_ms
  if only_looked { hand.give_up_drag() } else { hand.finish_drag() }
}

fn leave() {
  if not keyboard.is_steering { hand.point_nowhere() }
}

// Whether another pointer is dragging.
fn is_bystander(event: PointerEvent) -> Bool { hand.drag is not none and event.id != @dragging_id }

fn is_on_planted_relay() -> Bool { hand.drag?.planted_relay(player.current_map) is not none }

// ## Fingers that come and go

// Counts this finger. After a pinch, no other drag can begin while either is down, since the finger
// that began it would be a second one too.
fn give_up_if_second_finger(finger: PointerEvent) {
  fingers.add(finger)
  if not fingers.are_pinching { return }
  hand.give_up_drag()
  hand.point_nowhere()
}

// This pointer has gone. If it's still dragging, then what it pressed never heard it let go.
fn give_up_if_unfinished(event: PointerEvent) {
  fingers.remove(event)
  if event.id == @dragging_id and not keyboard.is_steering { hand.give_up_drag() }
}

fn give_up_lost_touch(next_press: PointerEvent) {
  if not fingers.were_lost_before(next_press) { return }
  fingers.clear()
  hand.give_up_drag()
}
