# Packets That Share a Ride

This is a page for learning how network coding works. In a city at night, pictures travel tile by tile from their sources to stadium screens. A relay can send the exclusive-or of tiles from different pictures as one striped bead, and each screen undoes that blend with whatever else it holds. You draw the links and choose which relays blend. Beside each screen's mosaic is a gray ghost, which shows what it would have if the same links only forwarded.

## Run it

You need Stet, and a browser that has WebGPU. Run this, and open http://127.0.0.1:8080.

    stet run

The page opens on Butterfly, where one narrow link serves two stadiums. The score at its foot says that "Your map" takes 81 beats, against 145 for "Plain forwarding". Tap the striped relay, so that it only forwards. Beads pile up round it, and the score becomes 145 against 145.

The other tabs hold five puzzles, each with a goal in beats and little or no spare cable, and an open city.

## What's proved, and what's only tested

It's proved, for any pictures and any map, however it's edited between beats, that:

- A revealed tile matches its source bit for bit (`Network.shown`).
- A screen shows a tile as soon as its packets determine it, and never earlier. It's hidden exactly when those packets could have come from pictures in which that tile is different (`Network.shown`, `Solver.tile`).
- No link carries more than its allowance of packets in a beat (`Link`, `Network.beat`).

Other proofs cover what an edit does to packets, when a star may be given, and parts of a stadium's report. The rules below are marked **Proved** where they are, with the code that has the claim. No proof promises that a screen fills, or covers a call that panics or never ends.

Apart from a few rules that are marked as checked while the page runs, all the rest are only tested. That includes which packets a relay blends, the score's figures, the browser's storage, the shaders, the clock, and the handling of the pointer and the keys. The tests use emulated touch and a software GPU, and the page hasn't been run on a real one.

`stet prove` checks the proofs, and `stet test` runs the tests, which need Chromium and take about ten minutes.

## The rules

### What you can do

A *site* is a source, a relay or a stadium.

- **Tap a relay** to make it forward or blend.
- **Drag from one site to another** to link them, or to open ground to plant a relay. A drag that ends where a tap would widen a link plants nothing, and a toast says to let go on open ground.
- **Hold a relay that you planted** still for 0.6 seconds to lift it. Drag, and let go to set it down at the pointer. A scene's own relays never lift.
- **Tap a link** to add a lane, up to three, or **swipe across it** to cut it.
- **Rest on a bead or a tile** to open the lens, which shows its bits, and how it was blended or solved.
- **Tap a stadium's name or socket** to open its report.
- **Pause, step or hurry** the beats. `?` lists the keys.
- **Tab to the map** to use the keyboard. The arrows move a cursor, faster with Shift. Enter taps, Space starts a drag, and M lifts the relay under the cursor. Enter or Space then lets go. Escape, leaving the map or taking the mouse gives up.

### Packets and links

- A picture has 64 tiles of 256 bits. A packet is the size of one tile, with a label that names the tiles in it.
- A link is divided into stretches, so a long one holds many packets at once. Its *allowance* is its number of lanes, which is how many packets a stretch may hold. **Proved:** a beat moves every packet on by one stretch (`Network.beat`).
- **Proved:** a source starts with its own picture alone, and every other site with nothing. In a beat, a site keeps its packets, and gains just those that its links bring (`Race.new`, `Network.beat`).
- Each link has its own queue. A relay offers its links every packet that was *news* to it, which is one that it couldn't already work out, and no others.
- A blending relay joins the oldest packet to the oldest that's waiting from each other picture. It loses none, and never waits for company.
- **Proved:** no lane is left empty while a packet is in the link's queue, and a link that forwards sends the oldest ones unchanged (`Link.advance`). That a relay's links blend or forward as it's set is only tested.
- **Proved:** each packet on a link or in its queue can be worked out from those that its sender holds (`Network`). In a beat, no group of sites learns more than the packets that cross into it can tell, so a tile can't get round a narrow link (`learns_only_what_crosses`).

### Shows and the score

- **Proved:** a show and its ghost always have just the map's links, and the ghost never has a blend (`Show`, `Race`). A beat is exactly one beat of each, unless it starts the next show from nothing (`Show.beat`, `Race.beat`).
- The score's two figures say how long a whole show takes on the map as it is now. A show that was edited midway may take more or less.
- The next show starts 20 beats after the screens fill, and doesn't wait for the ghost.
- When a show ends short, a message says how many tiles it lacks, and follows any edit. If "Your map" never fills, it points to the report. Otherwise it says that the map was changed midway, and in how many beats the next show will fill.
- That message and the "Full in…" line stand between the sources and the stadiums, and cover no picture or mosaic.

### Edits

- Each lane that you add costs its link's length in cable. **Proved:** no edit spends more than the spare cable, which is checked at each one (`Plan`). The costs, and that the limit stays as the scene set it, are only tested.
- **Proved:** no edit gives a map two links between the same sites, and a new relay never gets the id of one that has gone, which would give it that one's packets (`Plan`). A scene's own map is checked, as it's made, for doubled links, misnumbered sites and sources that don't come first.
- **Proved:** an edit reaches both the show and its ghost, takes no beat and delivers nothing. A new link starts empty (`Show.rewire`, `Race.rewire`, `Network.rewire`).
- A new link begins with the first packet that its sender has to offer, and a cut link loses what was on it.
- **Proved:** on a link that stays, each packet has crossed the same share of it as before, rounded down to whole stretches. If a move or a narrowing gives a stretch more packets than lanes, the oldest stay, and the rest go back to the head of the queue, ahead of any that an earlier edit sent back (`Link.resize`, `rescaled`).
- **Proved:** those go out again first, oldest first and unchanged. What the sender makes of its other packets in a beat doesn't depend on them, and follows them (`Link.advance`).

### Moving a relay

- The map changes only when the relay is set down. Until then the show goes on as it was, and dashed lines show where its links would run, in green if it can go there and in red if it can't.
- It can go wherever a new relay could be planted, not counting itself, its label and its own links. If the spot is on a link, on another site's label, too near another site or off the map, or there's too little cable, it goes back and a toast says why.
- Nothing changes if you let go without dragging, or press Escape.
- **Proved:** a move changes only that relay's spot and its links' lengths, and one that's refused for want of cable changes nothing (`Plan.move`).
- **Proved:** at the moment that it's set down, every site and link has the same packets as before, on the map and in its ghost (`Edit.applied_to`, `Show.rewire`).
- The score, an open report, the star and the saved map follow, as for any edit.

### Drags, labels and fingers

- At either end of a drag, by pointer or keyboard, a site's name, label or ghost count is that site, unless another site is drawn under it there.
- **Proved:** a drag that begins on a site or its label cuts nothing, even if the map or the window changes meanwhile (`Drag` and its methods). Finding the label under the pointer is only tested.
- If a Reset or another tab takes a site off its spot, a drag from it or a move of it does nothing.
- A tap on a relay's label switches the relay, but holding the label doesn't lift it. Taps pass through a source's name, a ghost count and a show's last message.
- Once a second finger is on the map or its labels, that touch changes nothing until every finger is off, and a lifted relay goes back. A pinch doesn't zoom. A finger elsewhere on the page counts only if it slides on to the map.
- A stadium's name and ghost count don't overlap others, or cover a socket, a mosaic or a ghost. They're on its stands if the map is large, and beyond its far end on a phone. The map shrinks by at most a tenth to make room, unless a report is open, and the words don't shrink.
- While a report is open, each relay's label begins with its number. On a scene's own map, no label then covers the middle of a relay, and no two relays' labels overlap. Where relays stand side by side in a tall window, their labels leave out how many packets are waiting, and on a phone they have ⊕ for "blends" and ↓ for "forwards".

### Mosaics, beads and the lens

- **Proved:** each mosaic and ghost has just the revealed tiles, each in its own cell (`Mosaics.new`, `cells_of`), and every packet that's under way has a bead of its own (`travelers`, `beads_of`). That's of the buffers that `Painter.new` gives the GPU. Where and how they're drawn, and the piles of waiting beads, are only tested.
- A hidden tile is a dim pane, tinted by the revealed tiles near it. It's striped if the screen has it only in blends that it can't undo yet.
- **Proved:** the lens gives a tile of a screen or its ghost just as it was revealed, and gives none if it's hidden (`explain_tile`, `explain_ghost_tile`). The count of revealed tiles is right (`count_shown`). Finding what's under the pointer, the lens's other swatches and the labels are only tested.
- The lens and the threads explain a solved tile by packets that the screen holds and tiles that it solved earlier. If that takes more than three swatches, the blends are merged into one, and the tiles into another.
- Resting on a screen's hidden tile outlines the other hidden tiles that it alone would let the screen work out. The lens counts them, and shows only bits that the screen holds or has solved. On a bead or a source, it shows what's being sent.

### A stadium's report

- One is open at a time, until a second tap, Close or a change of scene. It follows the show and the map, through Reset, Show me and the next show. Reading it changes neither, and costs no star.
- It stands beside the map, or below it in a tall window. The map shrinks to make room without turning round, and each of the scene's sites can still be seen and reached.
- For the screen and its ghost, it divides the packets received into *shown*, one for each revealed tile; *no news*, which weren't news when they came, one after another; and *tied up*, the rest. The *clues needed* are all its tiles, less shown and tied up.
- **Proved:** those three parts are never negative and add up, shown is right, and no clues are needed exactly when the screen is full (`Tally.of`). How the rest divide between tied up and no news, and the figures on the page, are only tested.
- On the links into that stadium, a bead that its screen could already work out is hollow. A bead in a relay's pile never is.
- For each group of pictures, take the links with the fewest lanes that part those sources from the stadium, and of equal choices the nearest to it. The *bottleneck* is the group with the most tiles for each lane, and on a tie the larger. Its links glow, and its *floor* is its tiles divided by its lanes, rounded up. If any source has no path, those are named instead, and nothing glows.
- **Proved:** every path from a bottleneck's sources to the stadium uses one of its links (`Bottleneck.of`). No whole show on unchanged links fills the stadium in fewer beats than the floor, however the relays are set or switched (`played`). That the bottleneck is found, and is the narrowest, is only tested.
- The report gives the beat in which a whole show fills this stadium, or how many clues short it ends, on your map and by plain forwarding. If it ends short though every source has a path, it names each blending relay that would let it fill if that one alone forwarded, or says that it takes more than one.

### Stars and saved maps

- **Proved:** a puzzle is solved exactly when the figure for "Your map" meets the goal, and the one for "Plain forwarding" doesn't (`standing`). A star is given only for a solved map that isn't marked as coming from Show me (`award`).
- The edit that solves a puzzle earns its star. When both figures meet the goal, the score says that a star needs blending.
- A map from Show me keeps that mark however it's edited, even back into the scene's own map, and through Undo, a reload, a change of scene and another tab. While it's solved, the score says that it's the shown answer. Reset gives a map with no mark, and one that was saved before there were marks counts as your own.
- Each scene's map and the stars are kept in the browser, and shared by its tabs. A star is never taken away, and no saved map is lost.
- **Proved:** adding a star loses no other (`Solved.add`). Saving a map keeps its mark with it, and changes no other scene's (`Maps.put`).
- A saved map is checked each time that it's read, by drawing it again with a learner's edits. If it doesn't come out as it was saved, it gives way to the scene's own.
- If Reset or Show me replaces a map of your own, Undo is offered for 20 seconds.

## Limits

- Links may cross each other, and pass over sites and stadiums, so one can hide part of another. A tap there goes to the site, or to just one of the links. A saved map keeps any relay that stands on a link.
- A toast, the lens, or the label of a relay that you plant beside a stadium can lie over that stadium's labels. In a window that's under about 600 pixels wide and nearly square, there may be no room for them beyond the stadiums.
- A show's last message can lie over links, and over a relay that you plant there.
- On a phone, the labels of relays that you plant close together can overlap. A label can also hide a short link, and then takes the taps that would widen it.
- In a narrow window, such as 720 by 900, Open city's tab can be out of sight. At 320 by 568, the buttons cover part of the score.
- The map takes edits while the GPU is lost, though it can't be seen then.
- If a second finger slides on to the map while the keyboard's cursor is showing, Enter, Space and M give an error until an arrow is pressed.
- A reload can renumber the relays that you planted.
- The order in which links were drawn can, rarely, change a score.
- An edit can change which packets meet at a relay, and so leave that one show short, even on a map that fills.
- Each edit plays two whole shows for the score. With 16 relays and 207 links, that stops the page for about a quarter of a second. A report's search for relays to switch runs in a worker, and says so until it's done.

## The code

It's all in site/src.

- rules/ has the whole-number world and most of the proofs. Start with solver.stet, and then network.stet. link.stet says how a wire, a link and a cable differ.
- scenes.stet has the maps, pictures/ paints what's sent, and show.stet runs one show after another.
- app.stet is the page. player.stet holds the scene, the show and the clock, and stage.stet holds the window's size and the open report. saved_maps.stet and stars.stet keep things in the browser, and replacing.stet has Reset, Show me and Undo.
- pointer.stet hears a mouse or a finger, with help from fingers.stet, and keyboard.stet hears the keys. Both move the hand in hand.stet, and gestures.stet says what its drag means.
- layout.stet fits the map to the window, and labels/ writes, places and finds the words on it.
- draw/ has a file of shaders for each kind of thing, and its painter.stet puts them in order.
- score.stet, controls.stet, lens.stet and report.stet are the page's other parts. inspect.stet works out what the lens says. The report's figures come from tally.stet, bottleneck.stet and race.stet in rules/, and floor.stet there has the floor's proof.

The page uses Stet's look, tabs, dialog, toasts, tooltips, shortcuts, floating panel and icons. It leaves out extra/zoomable and extra/gestures, since the whole map is always in view and a drag draws, cuts or moves a relay rather than pans. It leaves out extra/panes and the dialog's sheet for the report, since that has one size and the map has to stay editable. It leaves out extra/data_table, since the score and the report's counts are bars, and extra/undo, since cut packets can't be brought back, a single edit can be drawn again, and a toast's Undo covers a whole map that's replaced.

## The tests

- Shows, scores, reports and outlined tiles are compared with the plain model in rules/model.tests, on randomly edited maps. The bottleneck is compared with trying every group and every cut. Keep those models, and the spec functions, apart from the code that they check.
- The page's tests act through the visitor in visitor.tests, who points in the map's units.
- The stadiums' labels and the last message are tested in every scene, in ten windows from 360 by 640 to 1920 by 1080, at a show's start and end. Beside a report, reaching the sites is tested in three windows, and the relays' labels in five, at a scene's opening, most crowded and last beats.
- The mosaics' shader is run on the CPU for every pixel of every tile in four scenes. In one, every cell is also read from the canvas.
