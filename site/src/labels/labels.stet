// The words on the map. They're elements that lie over the canvas, so they stay sharp and can be
// read aloud, and a relay's label or a stadium's name is a button that the keyboard can reach.
import shading { Vec2 }
import ../hand
import ../keyboard
import ../player
import ../pointer { LabelButton }
import ../rules/link { Mode }
import ../rules/plan { Site }
import ../rules/race
import ../stage
import ./finding { ghost_count_id, label_id, stadium_name_id }
import ./placing { has_room_for, width_with_queue, width_with_word }

pub view Labels() {
  <div class="labels" style.font-size="{stage.layout.font_size()}px">
    for site in player.current_map.sites {
      match site.role {
        :source => <SourceLabel source={site}/>
        :relay(mode) => <RelayLabel relay={site} mode={mode}/>
        :screen => <ScreenLabels screen={site}/>
      }
    }
    if keyboard.is_steering and hand.position is some(point) {
      <Pinned at={point}><span class="cursor"></span></Pinned>
    }
  </div>
}

view SourceLabel(source: Site) {
  <Pinned at={placing.source_name(source, stage.layout)}>
    <span id={label_id(source.id)} class="pill source-{source.id}">{source.name}</span>
  </Pinned>
}

view RelayLabel(relay: Site, mode: Mode) {
  live queue_size = player.show.race.coded.longest_queue(relay.id).size
  live has_word = has_room_for(width_with_word, relay, player.current_map, stage.layout)
  live has_queue =
    @queue_size > 2 and has_room_for(width_with_queue, relay, player.current_map, stage.layout)

  <Pinned at={placing.relay_label(relay, @queue_size, stage.layout)}>
    <LabelButton
      site={relay.id}
      id={label_id(relay.id)}
      class="relay"
      class.brief={not @has_word}
      aria-label="{relay.name} blends"
      aria-pressed={mode == :blend}
      on.tap={player.apply(:toggle(relay.id))}
    >
      // A report names relays, and a phone has room for just their numbers.
      if stage.layout.has_report { "{relay.name.replace("Relay ", "#")} " }
      {setting_of(mode, @has_word)}
      if @has_queue { <b>" · {@queue_size} waiting"</b> }
    </LabelButton>
  </Pinned>
}

// The signs are the ones that are drawn on a relay in a tall window.
table setting_of(mode: Mode, as_word: Bool) -> Str {
  :blend   | true  => "blends"
  :forward | true  => "forwards"
  :blend   | false => "⊕"
  :forward | false => "↓"
}

view ScreenLabels(screen: Site) {
  live points = placing.stadium_labels(screen, stage.layout)

  <Pinned at={@points.name}><StadiumName screen={screen}/></Pinned>
  <Pinned at={@points.ghost_count}>
    <span id={ghost_count_id(screen.id)} class="pill ghost-count">
      "ghost {race.count_shown(player.show.race.ghost, screen.id)}"
    </span>
  </Pinned>
}

view StadiumName(screen: Site) {
  live shown = race.count_shown(player.show.race.coded, screen.id)
  live total = race.tiles_per_screen(player.current_map)

  <LabelButton
    site={screen.id}
    id={stadium_name_id(screen.id)}
    class="screen"
    class.full={@shown == @total}
    aria-expanded={stage.watched == screen.id}
    on.tap={stage.toggle_report(screen.id)}
  >
    "{screen.name} {@shown}/{@total}"
  </LabelButton>
}

// Centers its children on a point of the map, or as near to that as keeps them on the stage.
view Pinned(at: Vec2, children: view()) {
  live pixel = stage.layout.to_window(at)

  <div class="pinned" style.--x="{@pixel.x}px" style.--y="{@pixel.y}px">children()</div>
}
