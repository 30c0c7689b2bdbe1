@import "stet/look";
@palette { color: #9d86f5; gray: cool }

:root { --ink: #0b0c1a; --rule: #262944; --soft: #a3aacb; --limelight: #bce750; --footer: 6.5rem; }
html, body { margin: 0; height: 100%; overflow: hidden; background: var(--ink); }

/* The bars have fixed heights, so that the map doesn't jump when their words change. */
.app { position: fixed; inset: 0; display: grid; grid-template: auto minmax(0, 1fr) var(--footer) / minmax(0, 1fr); color: #eef0ff; background: var(--ink); }
.app > header { display: flex; align-items: center; gap: 0 2rem; min-height: 3rem; padding: 0 1.25rem; border-bottom: 1px solid var(--rule); }
.app > header h1 { margin: 0; font-size: 1.1rem; white-space: nowrap; }
.app > footer { display: grid; grid-template: minmax(0, 1fr) / minmax(0, 1fr) 22rem auto; align-items: center; gap: 0.5rem 2rem; padding: 0 1.25rem; border-top: 1px solid var(--rule); }
.toasts { --toasts-inset: auto 1rem calc(var(--footer) + 0.5rem) auto; }
.story, .score p { margin: 0; }

.stage { display: flex; overflow: hidden; margin: 0; padding: 0; }
.stage.upright { flex-direction: column; }
.map { position: relative; flex: 1; overflow: hidden; }
canvas { position: absolute; inset: 0; width: 100%; height: 100%; max-width: none; touch-action: none; cursor: crosshair; }
canvas.pointing { cursor: pointer; }
canvas.carrying { cursor: grabbing; }
canvas:focus-visible { outline-offset: -3px; }
#map-keys { display: none; position: absolute; inset: auto auto 0.5rem 0.6rem; z-index: 1; margin: 0; padding: 0.2rem 0.7rem; border-radius: 1rem; font-size: 0.8rem; color: var(--soft); background: #0b0c1ae8; pointer-events: none; }
canvas:focus-visible + #map-keys { display: block; }
.no-gpu { position: absolute; inset: 0; display: grid; place-content: center; margin: 0; padding: 2rem; }

.labels { position: absolute; inset: 0; container-type: size; pointer-events: none; user-select: none; }
.pinned { position: absolute; display: flex; translate: clamp(1px, var(--x) - 50%, 100cqw - 100% - 1px) clamp(1px, var(--y) - 50%, 100cqh - 100% - 1px); }
.cursor { width: 14px; height: 14px; border: 2px solid #fff; border-radius: 50%; outline: 2px solid var(--ink); }
.pill { min-height: 0; padding: 0.1em 0.7em; border: 1px solid #4b527d; border-radius: 1em; font: inherit; font-weight: 600; line-height: 1.35; font-variant-numeric: tabular-nums; white-space: pre; background: #0b0c1ae8; }
.pill.source-0 { color: #ffae2b; border-color: currentColor; }
.pill.source-1 { color: #2fb4ff; border-color: currentColor; }
.pill.source-2 { color: #ff6fb0; border-color: currentColor; }
button.pill { display: block; pointer-events: auto; touch-action: none; cursor: pointer; }
.pill.screen[aria-expanded=true] { border-color: var(--limelight); box-shadow: 0 0 0 1px var(--limelight); }
.pill.screen.full { color: var(--ink); background: #eef0ff; }
.pill.ghost-count { color: var(--soft); font-weight: 400; }
.pill.relay { color: var(--soft); font-weight: 400; }
.pill.relay[aria-pressed=true] { color: #d9cfff; border-color: #9d86f5; }
.pill.relay.brief { padding-inline: 0.4em; }
.pill.relay b { color: #ff9d8a; }

/* It keeps to the ground between the sources and the stadiums, which runs from --from to --to. */
.verdict { position: absolute; inset: 0.6rem calc(100% - var(--to)) auto var(--from); display: flex; justify-content: center; container-type: inline-size; pointer-events: none; }
.upright .verdict { inset: var(--from) 0.3rem auto; }
.verdict p { margin: 0; padding: 0.3rem 1rem; border: 1px solid #9d86f5; border-radius: 1rem; font-size: 0.9rem; text-align: center; background: #0b0c1ae8; }
.verdict p.stuck { border-color: #ff9d8a; }
@container (max-width: 28rem) {
  .verdict p { padding: 0.05rem 0.5rem; font-size: 0.72rem; line-height: 1.2; }
  /* Beside a report on a small phone, any taller and it would reach the nearest relay's middle. */
  .upright:has(.report) .verdict p { padding-block: 0; line-height: 1.1; }
}

.report { flex: 0 0 min(21rem, 36%); display: flex; flex-direction: column; min-width: 0; min-height: 0; border: solid var(--rule); border-width: 0 0 0 1px; font-size: 0.82rem; line-height: 1.35; font-variant-numeric: tabular-nums; background: #11122a; }
.upright .report { border-width: 1px 0 0; }
.report header { display: flex; align-items: center; justify-content: space-between; padding: 0.3rem 0.8rem; border-bottom: 1px solid var(--rule); }
.report h2 { margin: 0; font-size: 1rem; }
.report h3 { margin: 0.8rem 0 0.2rem; font-size: inherit; color: #c6b8ff; }
.report p { margin: 0.15rem 0; color: inherit; }
.report .hint { font-size: 0.75rem; color: var(--soft); }
.narrows ul { margin: 0; padding-left: 1.2rem; }
.narrows li { margin: 0; color: var(--limelight); }
/* Its foot glows while there's more to scroll to. */
.findings { overflow-y: auto; padding: 0 0.8rem 0.8rem; outline-offset: -3px; background: linear-gradient(#11122a 0 0) bottom / 100% 1.2rem no-repeat local, linear-gradient(transparent, #9d86f566) bottom / 100% 1.2rem no-repeat; }
.holdings { display: grid; grid-template-columns: 1fr auto; column-gap: 0.5rem; margin-bottom: 0.4rem; }
.holdings .needed { grid-area: 1 / 2; }
.shares { grid-column: 1 / -1; display: flex; height: 0.7rem; background: var(--rule); }
.report .legend { grid-column: 1 / -1; display: flex; flex-wrap: wrap; justify-content: space-between; gap: 0 0.4rem; font-size: 0.75rem; color: var(--soft); }
.legend i { display: inline-block; width: 0.7em; height: 0.7em; margin-right: 0.3em; }
.holdings .shown { background: #eef0ff; }
.holdings .tied-up { background: repeating-linear-gradient(120deg, #ffae2b 0 3px, #2fb4ff 3px 6px); }
.holdings .no-news { background: var(--ink); box-shadow: inset 0 0 0 1px var(--soft); }

.patch { position: absolute; pointer-events: none; }
.patch.outline { box-shadow: 0 0 0 1.5px #fff, 0 0 0 2.5px var(--ink); }
.lens { width: max-content; max-width: none; padding: 0.6rem 0.8rem; border: 1px solid #4b527d; border-radius: 0.7rem; background: #0b0c1af2; pointer-events: none; }
.lens p { margin: 0.2rem 0 0; font-size: 0.8rem; text-align: center; color: inherit; }
.equation { --side: min(4rem, 14vw); display: flex; justify-content: center; gap: 0.45rem; }
.equation .sign { font-size: 1.2rem; line-height: var(--side); }
.swatch { display: grid; justify-items: center; color: var(--soft); }
.swatch :is(svg, .unknown) { width: var(--side); height: var(--side); outline: 1px solid #4b527d; font-size: 1.6rem; line-height: var(--side); text-align: center; }

.score { display: grid; gap: 0.2rem; font-size: 0.85rem; font-variant-numeric: tabular-nums; }
.runner { display: grid; grid-template-columns: 7.5rem 1fr 5rem; align-items: center; gap: 0.5rem; white-space: nowrap; }
.runner b { text-align: end; }
.runner progress { width: 100%; height: 0.6rem; appearance: none; overflow: hidden; border: 0; border-radius: 1rem; background: var(--rule); --bar: repeating-linear-gradient(120deg, #ffae2b 0 6px, #2fb4ff 6px 12px); }
.runner + .runner { color: var(--soft); }
.runner + .runner progress { --bar: #7d87ab; }
.runner progress::-webkit-progress-bar { height: 0.6rem; background: none; }
.runner progress::-webkit-progress-value { height: 0.6rem; background: var(--bar); }
.runner progress::-moz-progress-bar { background: var(--bar); }
.facts { display: flex; justify-content: space-between; gap: 1rem; color: var(--soft); white-space: nowrap; }
.facts .met { color: #7dffb0; }
.no-star { color: #ffcf5e; }
.score:has(.no-star) { gap: 0; line-height: 1.35; }

.app [role=tablist] { min-width: 0; overflow-x: auto; border: 0; box-shadow: none; scrollbar-width: none; }
.app [role=tab] { white-space: nowrap; }
.star { color: #ffcf5e; }
.story { max-width: 44rem; max-height: 100%; overflow-y: auto; font-size: 0.95rem; line-height: 1.4; }
.controls { display: grid; gap: 0.35rem; }
.controls > div { display: flex; gap: 0.35rem; }
.controls > div > * { flex: 1; }
.controls [aria-pressed=true] { color: var(--ink); background: #c6b8ff; }
.help { width: min(38rem, 94vw); max-width: none; background: #15162e; }
.help h2 { outline: none; }
.help :is(p, ul) { margin-block: 0.7rem; color: inherit; }

@media (max-width: 60rem) {
  .app > footer { grid-template-columns: minmax(0, 1fr) var(--score, 17rem) auto; gap: 1rem; }
  .app > footer:has(.no-star) { --score: 19rem; }
  .story, .score { font-size: 0.75rem; }
  .runner { grid-template-columns: 6.3rem 1fr 4rem; }
}

/* On a narrow screen, the story has a row of its own. */
@media (max-width: 44rem) and (orientation: portrait) {
  :root { --footer: 9rem; }
  .app > header { display: block; padding: 0.4rem 0.75rem 0; }
  .app > header h1 { font-size: 0.95rem; }
  .app > footer { grid-template: 3.6rem auto / minmax(0, 1fr) auto; gap: 0.2rem 0.75rem; padding: 0.3rem 0.75rem; }
  .story { grid-column: 1 / -1; }
  .runner { grid-template-columns: 5.6rem 1fr 3.7rem; gap: 0.3rem; }
  .facts { flex-wrap: wrap; gap: 0 0.6rem; }
  /* The score is too narrow for a sentence, so the story closes up to give it a line. */
  footer:has(.no-star) .story { align-self: start; max-height: 2.7rem; line-height: 1.2; }
  .no-star { position: absolute; inset: calc(100% - var(--footer) + 3.1rem) 0.75rem auto; line-height: 1.2; }
}

@media (max-height: 30rem) and (orientation: landscape) {
  :root { --footer: 4.8rem; }
  .app > header { min-height: 0; }
  /* Any lower, and it would reach the top row of relays. */
  .verdict { top: 0.15rem; }
  .verdict p { padding-block: 0; }
}
