// How the show is going, beside how it would have gone by plain forwarding.
import ./player
import ./rules/network { Network }
import ./rules/race
import ./stage

live total = player.current_map.screens().size * race.tiles_per_screen(player.current_map)

pub view Score() {
  <section class="score" aria-label="Score">
    <Runner name="Your map" network={player.show.race.coded} beats={player.forecast.coded}/>
    <Runner name="Plain forwarding" network={player.show.race.ghost} beats={player.forecast.ghost}/>
    <p class="facts">
      <span>"Beat {player.show.race.beats}"</span>
      if player.current_map.cable_left() is some(left) { <span>"{left} km of cable left"</span> }
      match player.standing {
        :unmet => if player.scene.goal is some(goal) { <span>"Goal: {goal} beats"</span> }
        :needs_blending => {}
        :solved => <span class="met">"Goal met"</span>
      }
    </p>
    if player.standing == :needs_blending {
      <p class="no-star">"Forwarding alone does this. A star needs blending."</p>
    } else if player.standing == :solved and player.is_shown {
      <p class="no-star">"This is the shown answer. Reset to try for the star."</p>
    }
  </section>
}

// `beats` is how long a whole show takes it, on the map as it is now.
view Runner(name: Str, network: Network, beats: Int?) {
  live shown = race.count_on_screens(network, player.current_map)

  <p class="runner">
    <span>{name}</span>
    <progress aria-label={name} value={@shown} max={@total}></progress>
    <b data-tip="How long a whole show takes on this map">
      if beats is some(count) { "{count} beats" } else { "never fills" }
    </b>
  </p>
}

// What's said over the map once a show has ended.
pub view Verdict() {
  live ground = stage.layout.open_ground(player.current_map)

  <div class="verdict" role="status" style.--from="{@ground.0}px" style.--to="{@ground.1}px">
    match player.show.status {
      :sending => {}
      :stuck => {
        missing = @total - race.count_on_screens(player.show.race.coded, player.current_map)
        tiles = missing.with_noun("tile", "tiles")
        <p class="stuck">
          // A show goes just as its forecast does, unless the map is edited while it runs.
          if player.forecast.coded is some(beats) {
            "This show lacks {tiles} because the map was changed midway. "
            "The next will fill in {beats} beats."
          } else {
            "Nothing more is coming, and the screens lack {tiles}. "
            "Tap a stadium's name for its report."
          }
        </p>
      }
      :full(beats, ghost_tiles) => <p>
        "Full in {beats} beats. Plain forwarding had {ghost_tiles} of {@total} tiles."
      </p>
    }
  </div>
}
