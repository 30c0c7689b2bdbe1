// The words on the map. They're elements that lie over the canvas, so they stay sharp and can be
// read aloud, and a relay's label or a stadium's name is a button that the keyboard can reach.
// hand.stet finds them by their ids.
import shading { Vec2, vec2 }
import ./draw/hubs { relay_radius }
import ./hand
import ./layout { Rect, pile_radius }
import ./player
import ./rules/link { Mode, SiteId }
import ./rules/plan { Site }
import ./rules/race
import ./stage

// How wide a relay's label can be beside a report, in ems: with its setting as a word, and with the
// size of its queue as well.
const width_with_word: F32 = 8
const width_with_queue: F32 = 15

// Relays that are this many ems above each other can have labels of any width.
const row_height: F32 = 3

pub view Labels() {
  <div class="labels" style.font-size="{stage.layout.font_size()}px">
    for site in player.current_map.sites {
      match site.role {
        :source => <SourceLabel source={site}/>
        :relay(mode) => <RelayLabel relay={site} mode={mode}/>
        :screen => <ScreenLabels screen={site}/>
      }
    }
    if hand.is_steering and hand.position is some(point) {
      <Pinned at={point}><span class="cursor"></span></Pinned>
    }
  </div>
}

view SourceLabel(source: Site) {
  <Pinned at={top_of(stage.layout.source_picture(source)) - vec2(0, 2.2)}>
    <span id="label-{source.id}" class="pill source-{source.id}">{source.name}</span>
  </Pinned>
}

view RelayLabel(relay: Site, mode: Mode) {
  live waiting = player.show.race.coded.longest_queue(relay.id).size
  live has_word = has_room_for(width_with_word, relay)

  <Pinned at={clear_of_pile(stage.layout.place(relay.at), @waiting)}>
    <LabelButton
      site={relay.id}
      id="label-{relay.id}"
      class="relay"
      class.brief={not @has_word}
      aria-label="{relay.name} blends"
      aria-pressed={mode == :blend}
      on.tap={player.apply(:toggle(relay.id))}
    >
      // A report names relays, and a phone has room for just their numbers.
      if stage.watched is not none { "{relay.name.replace("Relay ", "#")} " }
      {setting_of(mode, @has_word)}
      if @waiting > 2 and has_room_for(width_with_queue, relay) { <b>" · {@waiting} waiting"</b> }
    </LabelButton>
  </Pinned>
}

// The signs are the ones that are drawn on a relay in a tall window.
table setting_of(mode: Mode, as_word: Bool) -> Str {
  :blend   | true  => "blends"
  :forward | true  => "forwards"
  :blend   | false => "⊕"
  :forward | false => "↓"
}

// In a tall window relays stand side by side, and a report brings them closer together.
fn has_room_for(width: F32, relay: Site) -> Bool {
  layout = stage.layout
  if stage.watched is none or not layout.is_upright() { return true }
  ems_per_unit = layout.pixels_per_unit() / layout.font_size()
  player.current_map.sites.all(other => {
    gap = (layout.place(other.at) - layout.place(relay.at)).abs() * ems_per_unit
    other.id == relay.id or other.role is not :relay(_) or gap.x >= width or gap.y >= row_height
  })
}

// Below the pile, or above it if that would be off the stage. A report shrinks the map but not the
// words, which then have to stand further off to clear the relay.
fn clear_of_pile(center: Vec2, waiting: Int) -> Vec2 {
  em = stage.layout.font_size() / stage.layout.pixels_per_unit()
  least = if stage.watched is none { 0 } else { relay_radius + em }
  offset = vec2(0, max(pile_radius(waiting) + 2.4, least))
  has_room = stage.layout.to_window(center + offset).y < stage.layout.window.y
  if has_room { center + offset } else { center - offset }
}

view ScreenLabels(screen: Site) {
  live points = stage.layout.label_points(screen)

  <Pinned at={@points.0}><StadiumName screen={screen}/></Pinned>
  <Pinned at={@points.1}>
    <span id="label-{screen.id}" class="pill ghost-count">
      "ghost {race.count_shown(player.show.race.ghost, screen.id)}"
    </span>
  </Pinned>
}

view StadiumName(screen: Site) {
  live shown = race.count_shown(player.show.race.coded, screen.id)
  live total = race.tiles_per_screen(player.current_map)

  <LabelButton
    site={screen.id}
    id="stadium-{screen.id}"
    class="screen"
    class.full={@shown == @total}
    aria-expanded={stage.watched == screen.id}
    on.tap={stage.toggle_report(screen.id)}
  >
    "{screen.name} {@shown}/{@total}"
  </LabelButton>
}

// A label that takes its own taps. A drag that starts on it is a drag on the map.
view LabelButton(site: SiteId, children: view(), on.tap, ...button) {
  var was_tapped = true

  <button
    class="pill plain"
    on.pointerdown={hand.press(event, button: site)}
    on.pointermove={if hand.drag is not none { hand.move(event) }}
    on.pointercancel={hand.cancel()}
    on.pointerup={@was_tapped = hand.release_button(event)}
    // A mouse clicks at the end of a drag too. A key's click has no count.
    on.click={if @was_tapped or event.click_count == 0 { on.tap() }}
    ...
  >
    children()
  </button>
}

fn top_of(rect: Rect) -> Vec2 { rect.center - vec2(0, rect.half.y) }

// Centers its children on a point of the map, or as near to that as keeps them on the stage.
pub view Pinned(at: Vec2, children: view()) {
  live pixel = stage.layout.to_window(at)

  <div class="pinned" style.--x="{@pixel.x}px" style.--y="{@pixel.y}px">children()</div>
}
