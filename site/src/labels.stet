// The words on the map. They're elements that lie over the canvas, so they stay sharp and can be
// read aloud, and a relay's label or a stadium's name is a button that the keyboard can reach.
// hand.stet finds them by their ids.
import shading { Vec2, vec2 }
import ./hand
import ./layout { Rect, pile_radius }
import ./player
import ./rules/link { Mode, SiteId }
import ./rules/plan { Site }
import ./rules/race

pub view Labels() {
  <div class="labels" style.font-size="{player.layout.font_size()}px">
    for site in player.show.plan.sites {
      match site.role {
        :source => <SourceLabel source={site}/>
        :relay(mode) => <RelayLabel relay={site} mode={mode}/>
        :screen => <ScreenLabels screen={site}/>
      }
    }
    if hand.is_steering and hand.position is some(point) {
      <Pinned at={point}><span class="cursor"></span></Pinned>
    }
  </div>
}

view SourceLabel(source: Site) {
  <Pinned at={top_of(player.layout.source_picture(source)) - vec2(0, 2.2)}>
    <span id="label-{source.id}" class="pill source-{source.id}">{source.name}</span>
  </Pinned>
}

view RelayLabel(relay: Site, mode: Mode) {
  live waiting = player.show.race.coded.longest_queue(relay.id).size

  <Pinned at={clear_of_pile(player.layout.place(relay.at), @waiting)}>
    <LabelButton
      site={relay.id}
      id="label-{relay.id}"
      class="relay"
      aria-label="{relay.name} blends"
      aria-pressed={mode == :blend}
      on.tap={player.apply(:toggle(relay.id))}
    >
      // A report names relays, and a phone has room for just their numbers.
      if player.watched is not none { "{relay.name.replace("Relay ", "#")} " }
      if mode == :blend { "blends" } else { "forwards" }
      if @waiting > 2 { <b>" · {@waiting} waiting"</b> }
    </LabelButton>
  </Pinned>
}

// Below the pile, or above it if that would be off the stage.
fn clear_of_pile(center: Vec2, waiting: Int) -> Vec2 {
  offset = vec2(0, pile_radius(waiting) + 2.4)
  has_room = player.layout.to_window(center + offset).y < player.layout.window.y
  if has_room { center + offset } else { center - offset }
}

view ScreenLabels(screen: Site) {
  live points = player.layout.label_points(screen)

  <Pinned at={@points.0}><StadiumName screen={screen}/></Pinned>
  <Pinned at={@points.1}>
    <span id="label-{screen.id}" class="pill ghost-count">
      "ghost {race.count_shown(player.show.race.ghost, screen.id)}"
    </span>
  </Pinned>
}

view StadiumName(screen: Site) {
  live shown = race.count_shown(player.show.race.coded, screen.id)
  live total = race.tiles_per_screen(player.show.plan)

  <LabelButton
    site={screen.id}
    id="stadium-{screen.id}"
    class="screen"
    class.full={@shown == @total}
    aria-expanded={player.watched == screen.id}
    on.tap={player.toggle_report(screen.id)}
  >
    "{screen.name} {@shown}/{@total}"
  </LabelButton>
}

// A label that takes its own taps. A drag that starts on it is a drag on the map.
view LabelButton(site: SiteId, children: view(), on.tap, ...button) {
  var was_tapped = true

  <button
    class="pill plain"
    on.pointerdown={hand.press(event, button: site)}
    on.pointermove={if hand.drag is not none { hand.move(event) }}
    on.pointercancel={hand.cancel()}
    on.pointerup={@was_tapped = hand.release_button(event)}
    // A mouse clicks at the end of a drag too. A key's click has no count.
    on.click={if @was_tapped or event.click_count == 0 { on.tap() }}
    ...
  >
    children()
  </button>
}

fn top_of(rect: Rect) -> Vec2 { rect.center - vec2(0, rect.half.y) }

// Centers its children on a point of the map, or as near to that as keeps them on the stage.
pub view Pinned(at: Vec2, children: view()) {
  live pixel = player.layout.to_window(at)

  <div class="pinned" style.--x="{@pixel.x}px" style.--y="{@pixel.y}px">children()</div>
}
