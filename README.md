# Packets That Share a Ride

A city at night, where pictures travel tile by tile from their sources to stadium screens. A relay can send the exclusive-or of tiles from different pictures as one striped bead, and each screen undoes the blend with whatever else it holds. Beside each mosaic is a gray ghost: what that screen has when the same links only forward.

    stet run     # serves it at http://127.0.0.1:8080, for a browser that has WebGPU
    stet prove
    stet test

## What you can do

- **Tap a relay** to make it forward or blend.
- **Drag from one site to another** to link them, or to open ground to plant a relay.
- **Tap a link** to add a lane, up to three, or **swipe across it** to cut it.
- **Rest on a bead or a tile** to see its bits, and how it was blended or solved.
- **Pause, step or hurry** the beats. `?` lists the keys. Editing links needs a pointer.

There are seven scenes: the classic butterfly, five puzzles with a little spare cable and a goal in beats, and an open city. Stars for solved puzzles are kept in the browser.

## How it behaves

- A picture has 64 tiles of 256 bits, and a packet is the size of one tile, with a label that names the tiles in it.
- A link is divided into stretches, and a packet crosses one in each beat. Its *allowance* is its number of lanes: how many packets may pass any point of it in a beat. So a long link has many packets on it at once.
- Each link has its own queue. A blending relay joins the oldest packet to the oldest that's waiting from each other picture, and never waits for company.
- A relay passes on only packets that were news to it. A new link starts from the first one that its sender has, and a cut link loses what was on it.
- A tile that isn't known is a dim pane, tinted by the revealed tiles near it. It's striped if the screen has it only in blends that it can't undo yet.
- The two figures in beats say how long a whole show takes on the map as it is now. A show that was edited midway may take more or less.

## The rules

These are **proved**, for any pictures, wiring and relay settings, and any changes to the last two between beats. They hold of the ghost too.

| Rule | Where, in site/src/rules |
|-|-|
| A revealed tile matches its source bit for bit. | `Network.shown` |
| A screen shows a tile as soon as its packets determine it, and never earlier. It's hidden exactly when those same packets could have come from pictures in which that tile is different. | `Network.shown`, `Solver.tile` |
| No link carries more than its allowance in a beat. No stretch ever holds more, and a beat moves every packet on a link by one stretch. | `Link`, `Network.beat` |
| In a beat, a screen keeps the packets that it had, and gains just those that its links bring. It starts with none. | `Network.beat`, `Network.new` |

The limit on spare cable is checked at every edit, and it's proved that no edit gets past that check.

These are **only tested**:

- That packets are sent at all, which ones a relay picks, and that a blend joins different pictures.
- That the ghost has the same links and never blends, the forecasts in beats, and what cable costs.
- That each puzzle starts unsolved, and has an answer that meets the goal only with blending.
- Everything that you see and touch: that the mosaics draw what the screens have solved, the beads, labels, lens and gestures. The tests read pixels from a GPU that's simulated in software, and the page hasn't been run on a real one.

## The code

It's all in site/src.

- rules/ has the whole-number world and its proofs. Start with solver.stet, and then network.stet.
- scenes.stet has the maps, pictures/ paints what's sent, and show.stet runs one show after another.
- draw/ has a file of shaders for each kind of thing, and painter.stet puts them in order.
- app.stet is the page. player.stet and hand.stet hold its state.

The page uses Stet's look, tabs, dialog, toasts, tooltips, shortcuts, floating panel and icons. It leaves out extra/zoomable and extra/gestures, since the whole map is always in view and a drag draws or cuts rather than pans. It leaves out extra/data_table, since the score is two progress bars, and extra/undo, since cut packets can't be brought back and there's a Reset.
