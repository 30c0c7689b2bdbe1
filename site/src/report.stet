// A stadium's report, which says why its screen is filling as it is.
import ./player
import ./rules/link { SiteId }
import ./rules/tally { Tally }

pub view Report(stadium: SiteId) {
  live name = player.show.plan.site(stadium).name

  fn close() {
    Window.focus("stadium-{stadium}")
    player.toggle_report(stadium)
  }

  <aside class="report" aria-label="{@name}'s report">
    <header>
      <h2>"{@name}'s report"</h2>
      <button class="small" on.click={close()}>"Close"</button>
    </header>
    // It takes the focus, so that the keyboard can scroll it.
    <div class="findings" tabindex="0">
      <h3>"What it holds now"</h3>
      <Holdings name="Screen" tally={Tally.of(player.show.race.coded, stadium)}/>
      <Holdings name="Ghost" tally={Tally.of(player.show.race.ghost, stadium)}/>
    </div>
  </aside>
}

view Holdings(name: Str, tally: Tally) {
  <div class="holdings" role="group" aria-label={name}>
    <p>"{name}: " <b>"{tally.received}"</b> " received"</p>
    <div class="shares" aria-hidden="true">
      <span class="shown" style.flex-grow="{tally.shown}"></span>
      <span class="tied-up" style.flex-grow="{tally.tied_up}"></span>
      <span class="no-news" style.flex-grow="{tally.no_news}"></span>
    </div>
    <p class="legend">
      <span><i class="shown"></i><b>"{tally.shown}"</b> " shown"</span>
      <span><i class="tied-up"></i><b>"{tally.tied_up}"</b> " tied up"</span>
      <span><i class="no-news"></i><b>"{tally.no_news}"</b> " no news"</span>
    </p>
    <p class="needed">
      <b>"{tally.needed}"</b>
      if tally.needed == 1 { " clue needed" } else { " clues needed" }
    </p>
  </div>
}
