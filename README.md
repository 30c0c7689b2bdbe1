# Packets That Share a Ride

A city at night, where pictures travel tile by tile from their sources to stadium screens. A relay can send the exclusive-or of tiles from different pictures as one striped bead, and each screen undoes the blend with whatever else it holds. Beside each mosaic is a gray ghost: what that screen has when the same links only forward.

    stet run     # serves it at http://127.0.0.1:8080, for a browser that has WebGPU
    stet prove
    stet test

## What you can do

- **Tap a relay** to make it forward or blend.
- **Drag from one site to another** to link them, or to open ground to plant a relay.
- **Hold a relay that you planted** until it lifts, and drag to move it.
- **Tap a link** to add a lane, up to three, or **swipe across it** to cut it.
- **Rest on a bead or a tile** to see its bits, and how it was blended or solved.
- **Tap a stadium's name or socket** to open its report.
- **Pause, step or hurry** the beats. `?` lists the keys.
- **Tab to the map** to do those by keyboard. The arrows move a cursor, faster with Shift. Enter taps, Space starts and ends a drag, M lifts a relay, and Escape gives up.

There are seven scenes: the classic butterfly, five puzzles with a little spare cable and a goal in beats, and an open city. Each scene's map, and the stars for solved puzzles, are kept in the browser and shared by its tabs. If Reset or Show me replaces a map of your own, Undo is offered for 20 seconds.

## What a star takes

- A puzzle is solved when "Your map" meets the goal and "Plain forwarding", on that same map, misses it or never fills. The edit that solves it earns the star.
- When both meet the goal there's no star, and the score says that a star needs blending.
- A map that came from Show me earns no star, however it's edited later, even back into the scene's own map. While it's solved, the score says that it's the shown answer. Reset gives a map that can earn one.
- Where a map came from is kept with it, through Undo, a reload, a change of scene and another tab. A map that was saved without that counts as your own.
- A star is never taken away, and no saved map is lost.

## Drags, labels and fingers

- For a drag, a site's name, label or ghost count is that site, at the start or the end, unless another site is drawn under it there. That goes for the keyboard's cursor too.
- A drag that begins on a site cuts nothing. If a Reset or another tab takes that site off its spot meanwhile, the drag does nothing.
- A tap on a relay's label switches the relay, and one on a stadium's name opens its report. Taps pass through a source's name and a ghost count.
- Once a second finger is on the map or its labels, that touch changes nothing until every finger is off, and a lifted relay goes back. A pinch doesn't zoom. A finger elsewhere on the page counts only if it slides on to the map.

## Moving a relay

- A press on a relay that you planted, rather than on its label, lifts it once it has been still for 0.6 seconds. Drag, and let go to set it down at the pointer. By keyboard, M lifts the one under the cursor, and Enter or Space sets it down. A scene's own relays never lift.
- The map changes only when it's set down. Until then, dashed lines show where its links would run, in green if it can go there and in red if it can't. The relay, its links and their beads stay where they were, and the show goes on.
- It can go wherever a new relay could be planted, not counting itself, its label and its own links. Those take their new lengths, and each lane costs cable by them. If the spot is on a link, on another site's label, too near another site or off the map, or there's too little cable, it goes back and a toast says why.
- Nothing changes if you let go without dragging, press Escape or put a second finger on the map, or if a Reset or another tab takes the relay off its spot while it's lifted. A move by keyboard is also given up by leaving the map or taking the mouse.
- It keeps its name, its setting, its links and their lanes, and all that it holds. The score, an open report, the star and the saved map follow, as for any edit.
- The show carries on. On the map and in its ghost, each packet has crossed the same share of its link as before, rounded down to whole stretches. If that gives a stretch more packets than it has lanes, the oldest stay, and the rest go back to the head of the link's queue.

## A stadium's report

One is open at a time. A second tap, Close or a change of scene closes it. It follows the show and the map, through Reset, Show me and the next show, and reading it changes neither and costs no star. It stands beside the map, or below it in a tall window, and the map shrinks to make room without turning round. While it's open, each relay's label begins with its number. Where relays stand side by side in a tall window, their labels leave out how many packets are waiting, and on a phone they have ⊕ for "blends" and ↓ for "forwards".

- **What it holds now.** For the screen and its ghost, the packets received are divided into *shown*, one for each revealed tile; *no news*, which it could already work out when they came, one after another; and *tied up*, the rest. The *clues needed* are all its tiles, less shown and tied up.
- On the links into that stadium, a bead that its screen could already work out is hollow. A bead in a relay's pile never is.
- **Its bottleneck.** For each group of pictures, take the links with the fewest lanes that part those sources from the stadium, and of equal choices the nearest to it. The bottleneck is the group with the most tiles for each lane, and on a tie the larger. Its links glow, and its *floor* is its tiles divided by its lanes, rounded up. If any source has no path, those are named instead, and nothing glows.
- **How a whole show ends.** It gives the beat in which this stadium fills, or how many clues short it ends, on your map and by plain forwarding. If it ends short though every source has a path, it names each blending relay that would let it fill if that one alone forwarded, or says that it takes more than one.

With or without a report, resting on a screen's hidden tile outlines the other hidden tiles that it alone would let the screen work out, and the lens counts them. It shows the bits of none of them. The lens on a bead or a source still shows what's being sent.

## How it behaves

- A picture has 64 tiles of 256 bits, and a packet is the size of one tile, with a label that names the tiles in it.
- A link is divided into stretches, and a packet crosses one in each beat. Its *allowance* is its number of lanes: how many packets may pass any point of it in a beat. So a long link has many packets on it at once.
- Each link has its own queue. A blending relay joins the oldest packet to the oldest that's waiting from each other picture, and never waits for company.
- A relay passes on only packets that were news to it. A new link starts from the first one that its sender has, and a cut link loses what was on it. When a link is narrowed, the packets in its lost lanes go back to the head of its queue.
- Packets that a move or a narrowing sends back go out again first, oldest first, just as they were. The relay makes the same blends of its other packets as if they had never come back, and those follow in order. If a second edit sends more back, they go ahead of all of these.
- A tile that isn't known is a dim pane, tinted by the revealed tiles near it. It's striped if the screen has it only in blends that it can't undo yet.
- The lens and the threads explain a solved tile by packets that the screen holds and tiles that it solved earlier. If that takes more than three swatches, the blends are merged into one, and the tiles into another.
- No relay is planted on a link. A drag from a site that ends where a tap would widen one plants nothing, and a toast says to let go on open ground.
- A stadium's name and ghost count don't overlap others, or cover a socket, a mosaic or a ghost. They're on its stands if the map is large, and beyond its far end on a phone. The map shrinks by at most a tenth to make room, unless a report is open, and the words don't shrink.
- The "Full in…" line and the stuck message stand between the sources and the stadiums, and cover no picture or mosaic.
- When a show ends short though "Your map" has a figure in beats, the stuck message says how many tiles this show lacks, that the map was changed midway, and in how many beats the next will fill. It points to the report only when "Your map" never fills. It follows any edit.
- The next show starts 20 beats after the screens fill. It doesn't wait for the ghost, whose figure is in the score.
- A saved map that no longer fits its scene gives way to the scene's own.
- The two figures in beats say how long a whole show takes on the map as it is now. A show that was edited midway may take more or less.

## Limits

- Links may cross each other, and pass over sites and stadiums, so one can still hide part of another. A tap there goes to the site, or to just one of the links. A saved map keeps any relay that stands on a link.
- A toast, the lens, or the label of a relay that you plant beside a stadium can lie over that stadium's labels. In a window that's under about 600 pixels wide and nearly square, there may be no room for them beyond the stadiums.
- A show's last message can lie over links, and over a relay that you plant there. Taps pass through it. On a phone, the labels of relays that you plant close together can overlap.
- On a phone, a label can hide a short link, and then takes the taps that would widen it.
- In a narrow window, such as 720 by 900, Open city's tab can be out of sight. At 320 by 568, the buttons cover part of the score.
- The map takes edits while the GPU is lost, though it can't be seen then.
- A reload can renumber the relays that you planted.
- The order in which links were drawn can, rarely, change a score.
- An edit can change which packets meet at a relay, and so leave that one show short, even on a map that fills.
- Each edit plays two whole shows for the score. With 16 relays and 207 links, that stops the page for about a quarter of a second. A report's search for relays to switch runs in a worker, and says so until it's done.

## The rules

### Proved

These hold for any pictures and any map, however the map is edited between beats. A proof says nothing about a call that panics or never ends.

The first table is about packets, on the map and in its ghost. It doesn't promise that a screen fills. That a site puts its packets in its links' queues, and that a relay blends or forwards as it's set, are only tested.

| Rule | Where, in site/src/rules |
|-|-|
| A revealed tile matches its source bit for bit. | `Network.shown` |
| A screen shows a tile as soon as its packets determine it, and never earlier. It's hidden exactly when those same packets could have come from pictures in which that tile is different. | `Network.shown`, `Solver.tile` |
| No link carries more than its allowance in a beat. No stretch ever holds more, and a beat moves every packet on a link by one stretch. | `Link`, `Network.beat` |
| A source starts with its own picture alone, and every other site with nothing. In a beat, a site keeps the packets that it had, and gains just those that its links bring. | `Race.new`, `Network.beat` |
| A relay can't send what it never received. Each packet on a link or in its queue can be worked out from those that its sender holds. | `Network` |
| In a beat, no group of sites learns more than the packets that cross into it can tell. So a tile can't get round a narrow link. | `learns_only_what_crosses` |
| An edit delivers nothing. A link that stays keeps each packet in its place, or at the same share of its new length, rounded down. It puts a packet back in the queue only if there's no lane for it there. A new link starts empty. | `Network.rewire`, `Link.resize`, `rescaled` |
| A packet that an edit sends back goes out again unchanged, ahead of those that were in the queue. What its sender makes for that link in a beat doesn't depend on it, and follows it. | `Link.resize`, `Link.advance` |
| No lane is left empty while a packet waits in the link's queue, and a link that forwards sends the oldest ones unchanged. | `Link.advance` |

The second carries those rules from the network to what the page draws.

| Rule | Where, in site/src |
|-|-|
| A show and its ghost always have just the map's links, and the ghost never has a blend. | `Show`, `Race` |
| A show's beat is exactly one beat of its network and one of its ghost, unless it starts the next show from nothing. An edit rewires both, and takes no beat. | `Show.beat`, `Show.rewire`, `Race.beat`, `Race.rewire` |
| A move changes no site or link, except for that relay's spot and its links' lengths. One that's refused for want of cable changes nothing. Which moves are refused is only tested. | `Plan.move` |
| A move loses no packet and copies none, on the map or in its ghost. This is proved for the moment that the relay is set down: every site and every link has the same packets as before, though some may be back in a link's queue. | `Edit.applied_to`, `Show.rewire` |
| A drag that begins on a site or on its label cuts no link, even if the map or the window changes meanwhile. Finding the label under the pointer, and the link that the drag draws, are only tested. | `Drag`, `Drag.new`, `Drag.by_key`, `Drag.meaning` |
| A map never has two links between the same sites, and a new relay never gets the number of one that has gone, which would give it that one's packets. | `Plan` |
| For each mosaic and ghost, the GPU is given just the tiles that have been revealed, each in its own cell. A hidden cell's tint and stripes, and which site's mosaic goes where, are only tested. | `Mosaics.new`, `cells_of` |
| Every packet that's under way on a link has a bead of its own. Its place, size and colors, and the piles of waiting beads, are only tested. | `travelers`, `beads_of` |
| The lens gives a tile of a screen or its ghost just as it was revealed, and gives none if it's hidden. The count of revealed tiles is right. Finding the cell or the bead under the pointer, the lens's other swatches and the labels are only tested. | `explain_tile`, `explain_ghost_tile`, `count_shown` |

The proofs stop at the buffers of cells and beads that `Painter.new` makes for a beat. They don't cover the calls that draw those, any shader, or the page's clock and handlers.

The third is about stars and saved maps. It goes by the score's two figures in beats, and working those out is only tested.

| Rule | Where, in site/src |
|-|-|
| A map counts as solved exactly when its figure meets the goal and plain forwarding's doesn't. | `standing` |
| A star is awarded only for a map that's solved, and that isn't marked as coming from Show me. Keeping that mark right, and awarding the star when it's due, are only tested. | `award` |
| Adding a star loses no other. Saving one scene's map keeps its mark with it, and changes no other scene's. The browser's storage is only tested. | `Solved.add`, `Maps.put` |

The fourth is about a stadium's report.

| Rule | Where, in site/src/rules |
|-|-|
| Shown, tied up and no news are never negative, and add up to the packets received. Shown is the number of revealed tiles. No clues are needed exactly when the screen is full. How the rest divide between tied up and no news, and the figures on the page, are only tested. | `Tally.of` |
| Every path from a bottleneck's sources to the stadium uses one of its links. That it's the narrowest, and is found whenever every source has a path, is only tested. | `Bottleneck.of` |
| No whole show fills a stadium in fewer beats than its floor, so long as the links aren't changed. That holds however the relays are set, even if they're switched as it runs. | `played` |

### Checked as it runs

The limit on spare cable is checked at every edit, and it's proved that no edit gets past that check. What each link costs, and that edits leave the limit as the scene set it, are only tested. A scene's own map is checked for doubled links, misnumbered sites and sources that don't come first when it's made. A saved map is read back through the same edits as a learner's, and is used only if it comes out as it was saved.

### Only tested

- That a relay offers its links every packet that was news to it, that it blends when it's set to, which packets it joins, and that blending loses none. These and the forecasts in beats are compared with a plain model on randomly edited maps (rules/model.tests and rules/race.tests).
- That each tile's explanation adds up and rests only on earlier tiles, on random maps and random blends (inspect.tests and rules/working.tests).
- That any map comes back as it was saved, and that Undo brings back one that was replaced.
- That a map from Show me stays marked through edits, Undo, a reload, a change of scene and a second tab, and that older saves still load (player.tests).
- That a drag from a site is refused just where a tap would widen a link, in random scenes and windows.
- That a drag from or to any label links its site (dragging.tests), and that a touch with a second finger changes nothing, whatever the fingers do (pinching.tests).
- That a relay can be moved just where one could be planted without it, in random scenes and windows (gestures.tests). Lifting it by mouse, finger and keyboard, that a refused or abandoned move leaves the page as it was, and that the score, report, star and saved map follow (moving.tests). The plain model's random edits include moves.
- That the stadiums' labels are clear, in every scene and ten windows from 360 by 640 to 1920 by 1080, at a show's start and at its end (labels.tests).
- A report's counts, hollow beads, endings and relays to switch, and the tiles that a hidden one outlines, against the same plain model. Its bottleneck is compared with trying every group and every cut (rules/bottleneck.tests).
- That looking changes no show, map or star (report.tests), and that the lens on a hidden tile has only bits that its screen holds or has solved (inspect.tests).
- That with a report open, every site of each scene's own map can be seen and reached at 1280 by 720, 390 by 844 and 844 by 390. That a show's last message covers no picture or mosaic is tested there, and in the ten windows.
- That with a report open, on each scene's own map, no label covers the middle of a relay and no two relays' labels overlap. That's at those three sizes, 360 by 640 and 390 by 664, in the beat at which a scene opens, its most crowded and its last.
- That a stuck show's message agrees with the score after any edit (score.tests).
- What cable costs, and when a show ends and the next one starts.
- That each puzzle starts unsolved, and that the answer which Show me gives meets the goal only with blending.
- What the mosaics look like. In four scenes, their shader is run on the CPU for every pixel of every tile. In one, every cell of each stadium is read from the canvas, as is each lane of a link that has three. A tile is seen to appear in the very beat that it's solved.
- Everything else that you see and touch: the beads, threads, labels, lens, gestures and keys. The tests read pixels from a GPU that's simulated in software, and the page hasn't been run on a real one.

## The code

It's all in site/src.

- rules/ has the whole-number world and its proofs. Start with solver.stet, and then network.stet.
- scenes.stet has the maps, pictures/ paints what's sent, and show.stet runs one show after another.
- draw/ has a file of shaders for each kind of thing, and painter.stet puts them in order.
- report.stet is a stadium's report. Its figures come from tally.stet, bottleneck.stet and race.stet in rules/, and floor.stet there has the floor's proof.
- app.stet is the page. player.stet and hand.stet hold its state.

The page uses Stet's look, tabs, dialog, toasts, tooltips, shortcuts, floating panel and icons. It leaves out extra/zoomable and extra/gestures, since the whole map is always in view and a drag draws, cuts or moves a relay rather than pans. It leaves out extra/panes and the dialog's sheet for the report, since that has one size and the map has to stay editable. It leaves out extra/data_table, since the score and the report's counts are bars, and extra/undo, since cut packets can't be brought back, a single edit can be drawn again, and a toast's Undo covers a whole map that's replaced.
