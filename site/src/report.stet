// A stadium's report, which says why its screen is filling as it is.
import worker
import ./labels/finding { stadium_name_id }
import ./player
import ./rules/bottleneck { Bottleneck }
import ./rules/link { SiteId }
import ./rules/plan { Plan }
import ./rules/race { Ending }
import ./rules/tally { Tally }
import ./stage

pub view Report(stadium: SiteId) {
  live name = player.current_map.site(stadium).name

  fn close() {
    Window.focus(stadium_name_id(stadium))
    stage.close_report()
  }

  <aside class="report" aria-label="{@name}'s report">
    <header>
      <h2>"{@name}'s report"</h2>
      <button class="small" on.click={close()}>"Close"</button>
    </header>
    // It takes the focus, so that the keyboard can scroll it.
    <div class="findings" tabindex="0">
      <h3>"What it holds now"</h3>
      <Holdings name="Screen" tally={Tally.of(player.show.race.coded, stadium)}/>
      <Holdings name="Ghost" tally={Tally.of(player.show.race.ghost, stadium)}/>
      <p class="hint">"A hollow bead is one that the screen could already work out."</p>
      <h3>"Its bottleneck"</h3>
      if stage.watched_bottleneck is some(found) {
        <Narrows found={found} plan={player.current_map}/>
      }
      <h3>"How a whole show ends"</h3>
      <Outlook stadium={stadium}/>
    </div>
  </aside>
}

view Holdings(name: Str, tally: Tally) {
  <div class="holdings" role="group" aria-label={name}>
    <p>"{name}: " <b>"{tally.received}"</b> " received"</p>
    <div class="shares" aria-hidden="true">
      <span class="shown" style.flex-grow="{tally.shown}"></span>
      <span class="tied-up" style.flex-grow="{tally.tied_up}"></span>
      <span class="no-news" style.flex-grow="{tally.no_news}"></span>
    </div>
    <p class="legend">
      <span><i class="shown"></i><b>"{tally.shown}"</b> " shown"</span>
      <span><i class="tied-up"></i><b>"{tally.tied_up}"</b> " tied up"</span>
      <span><i class="no-news"></i><b>"{tally.no_news}"</b> " no news"</span>
    </p>
    <p class="needed">
      <b>"{tally.needed}"</b>
      if tally.needed == 1 { " clue needed" } else { " clues needed" }
    </p>
  </div>
}

view Narrows(found: Bottleneck, plan: Plan) {
  <div class="narrows">
    match found {
      :no_path(sources) => <p>"It has no path from {names_of(sources, "or", plan)}."</p>
      :narrowest(cut) => {
        (lanes, beats) =
          (cut.lanes().with_noun("lane", "lanes"), cut.floor().with_noun("beat", "beats"))
        <p>"{names_of(cut.sources, "and", plan)}, over:"</p>
        <ul>
          for at, wire in cut.wires key at {
            <li>"{plan.site(wire.from).name} to {plan.site(wire.to).name}"</li>
          }
        </ul>
        <p>
          "{cut.tiles()} tiles must cross {lanes}: at least " <b>{beats}</b> ", however you blend."
        </p>
      }
    }
  </div>
}

view Outlook(stadium: SiteId) {
  (coded, ghost) = player.forecast.endings.get(stadium) else panic("a stadium has no forecast")

  <div class="outlook">
    <p>"Your map " <b>{describe(coded)}</b> "."</p>
    <p>"Plain forwarding " <b>{describe(ghost)}</b> "."</p>
    if coded is :short(_) and stage.watched_bottleneck is some(:narrowest(_)) {
      <Remedy stadium={stadium} plan={player.current_map}/>
    }
  </div>
}

fn describe(ending: Ending) -> Text {
  match ending {
    :fills(beat) => "fills it in beat {beat}"
    :short(clues) => "ends {clues.with_noun("clue", "clues")} short"
  }
}

// Which relays to switch. That takes a whole show for each one that blends, so a worker finds out
// while the beats go on.
view Remedy(stadium: SiteId, plan: Plan) {
  var advice: Text? = none

  task try_each_relay {
    restart on plan

    @advice = none
    (tried, screen) = (copy plan, stadium)
    var helpful = List<SiteId>()
    for relay in tried.blenders() {
      // The page does the work itself if the worker's script can't be loaded.
      answer = await worker.run(() => race.fills_if_forwarding(tried, relay, screen))
      if answer else race.fills_if_forwarding(tried, relay, screen) { helpful.push(relay) }
    }

    @advice = advice_for(helpful, tried)
  }

  <p class="remedy">{@advice else "Trying each blending relay…"}</p>
}

fn advice_for(relays: [SiteId], plan: Plan) -> Text {
  match relays {
    [] => "To fill it takes more than one relay set to forward."
    [only] => "It would fill if {plan.site(only).name} alone were set to forward."
    else => "It would fill if any one of {names_of(relays, "and", plan)} were set to forward."
  }
}

// As in "Amber, Azure and Rose".
fn names_of(sites: [SiteId], conjunction: Str, plan: Plan) -> Text {
  var names = sites.map(id => plan.site(id).name)
  last = names.pop() else panic("there's no site to name")
  if names.is_empty() { last } else { "{names.join(", ")} {conjunction} {last}" }
}
