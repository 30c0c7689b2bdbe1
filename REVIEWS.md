# Reviews

Bugs 1, 3 and 4 have since been mended, and so have the pinch, the narrowed link, the message of a show that ends short, and Back from a relay's label. The rest still stands.

## 2027-01-09, at 4105248

I read the rules and the page, and drove the built page in Chromium with a software GPU: by mouse at 1280 by 720, and by touch at 390 by 844 and 844 by 390. I tried moves that end off the canvas, by Escape, under the help and beside a report; Reset twice and Undo; two tabs on one map; full storage and a saved file cut short; and a lost GPU. The largest city, with 16 relays and 225 links of three lanes, took 0.13 s for an edit and 0.02 s for a beat. In 70 randomly edited shows over all seven scenes, with more than 700 tries at a move, no tile was wrong, early or late, no lane was overloaded and no floor was beaten. I had no real GPU or phone.

Spots are in the map's units, in which Amber's socket is at (27, 22). Each case starts with nothing saved, and paused.

### Bugs

**1. A move can cost a stadium some tiles for the rest of the show.**

- Input: in Missing key, tap Relay 1 so that it forwards, and cut Relay 2 to South. Drag from Relay 2 to (80, 70), link that Relay 3 to South, and tap it so that it blends. Choose Butterfly and then Missing key, for a fresh show at beat 30. The score is 152 against 152. Move Relay 3 to (105, 66), which makes it 146 against 146, and play on.
- Right: South receives all 128 packets and fills, as it does without the move, and as a whole show does at either spot. The ticket says "A move loses no packet", and README.md says of the beads that a move crowds out, "None is lost, but those arrive later".
- Seen: in beat 148 the page says "Nothing more is coming, and the screens lack 8 tiles". South stays at 120/128, with 124 packets received and 4 tied up, while its ghost gets all 128. The message points to South's report, which says "Your map fills it in beat 146" and names no relay to switch.

**2. On a phone, a tap on a short link switches a relay, and can't add a lane.**

- Input: in Open city at 390 by 844, by finger, drag from Rose to (83, 114), and from that Relay 5 to (94, 114). Tap the link between the two.
- Right: it gets a second lane, since README.md and the help say "Tap a link to add a lane". The page allowed both spots, and README.md's limits say only that close relays' labels can overlap each other.
- Seen: Relay 5's label lies over the link and the top of Relay 6. Each of 15 taps, at every half unit from (86, 114) to (93, 114), switched Relay 5 between forwarding and blending, and the link kept its one lane.

### For the owner to decide

- **Should a saved map keep its relays' names?** In Open city, plant Relay 5 and Relay 6, cut Relay 5's link, and plant another, which is called Relay 5. After a reload, the two have swapped names. Reset and Undo renumbers relays too. A report's advice goes by those names, and README.md says that a map comes back as it was saved.
- **Should the map take edits while it can't be seen?** After the GPU was lost, with no labels on the page, a swipe still cut a link and removed its relay, and that was saved. A cut has no Undo.
- **May a toast hide the stadiums' names on a phone?** README.md gives this as a limit. At 390 by 844, one toast covers all three of Open city's, so a tap on a name opens no report until it goes.

## 2027-01-09, a second look, at 70a30b6

I drove the built page in Chromium with a software GPU, and looked where the review above didn't. I tried drags that begin on labels, two fingers, double taps, turning the phone during a press, windows from 320 by 568 up, a double-density screen, Shift+R under the help, Undo among many toasts, a map with no links, and coming Back to the page after another tab had edited its map. About 1,400 random actions by mouse, finger and keyboard gave no panic, and each of 46 times a new tab had the same score and cable. In four random cities of 53 to 225 links, the score agreed with a model that I wrote apart, and with the lens and a report open no frame took over 0.14 s, drawing left out. I had no real GPU or phone.

The numbers go on from those above, and spots and starts are as there.

### Bugs

**3. A drag from a site's name cuts links in place of drawing one.**

- Input: in Missing key at 844 by 390, by finger, drag from the name "South 0/128" to Azure's socket.
- Right: Azure is linked to South and the puzzle is solved, as the same drag does at 1280 by 720 and at 390 by 844. README.md says "Drag from one site to another to link them".
- Seen: no link is drawn. Azure to Relay 1 and Relay 2 to South are both cut, with no toast and no Undo, and they're still gone after a reload. The drag the other way, from Azure to South's name, does nothing and says nothing.
- A source's name does this at all three sizes. Missing key says "Drag from a source to South", and at 1280 by 720 a drag from the name "Azure" to South's socket cuts Azure to Relay 1. It can take a learner's own work too: in Open city, drag from Azure to (55, 70), and then from the name "Azure" to Relay 2. Relay 5 and its link are gone, and so is Azure to Relay 1.

**4. On a smaller phone, with a report open, the relays are under their labels and can't be dragged from.**

- Input: in Open city at 360 by 640 or 390 by 664, by finger, open Central's report, and drag from the middle of Relay 4 to Central's socket.
- Right: they're linked, as they are at 390 by 844, or at 360 by 640 once the report is closed. README.md says that the map "has to stay editable" beside a report, and its limits name only the labels of relays that you plant.
- Seen: nothing happens, and nothing says why. A label lies over the middle of each of the four relays, and Relay 2's and Relay 4's cover part of Relay 1's and Relay 3's. Every relay of No news and Two rides is covered too. The ticket for the report named only 390 by 844 and 844 by 390, where none is.

### For the owner to decide

- **Should a pinch cut links?** A tile is a few pixels wide on a phone, so a learner may well try to zoom. In Open city at 390 by 844, drag from Rose to (55, 114). Put fingers on (42, 100) and (55, 90), and spread them to (36, 118) and (61, 72). Nothing zooms, and Relay 5 and its link are gone, with no Undo.
- **What should the page say when an edit leaves this show short, though a whole show fills?** README.md says only that such a show "may take more or less". In No news, cut Amber to Relay 3. The page says "Solved!", and by beat 105 "Nothing more is coming, and the screens lack 132 tiles". That points to a report which says "Your map fills it in beat 87", and doesn't say to wait for the next show.
- **Should narrowing a link cost tiles, as the move in bug 1 does?** In Butterfly, cut Amber to North, Azure to South and Azure to Relay 1, and tap both relays. Link Azure to Relay 2, Relay 1 to North, Relay 2 to (77, 10), and that Relay 3 to South. Give Amber to Relay 1 and Relay 2 to Relay 3 two lanes, and Azure to Relay 2 and Relay 2 to South three. Choose another scene and come back, and tap Relay 2 to South down to one lane. The score goes from 81 beats to 91, but South ends at 126/128 while its ghost fills.
- **Should the order in which links were drawn matter?** In Butterfly, cut Amber to North, Azure to South, Relay 1 to Relay 2 and Relay 2 to South, and tap Relay 1. Drag from Relay 1 to (77, 10), link that Relay 3 to Relay 2 and then to North, link Relay 1 to South, and tap Relay 3. Give two lanes to Amber to Relay 1, Relay 1 to Relay 3, and Relay 3 to Relay 2. "Your map" takes 144 beats. Cut Amber to Relay 1, and draw it again with its two lanes. The same map now "never fills". This is rare: my model found it in one of 27,000 random maps.
- **Are these small things worth mending?** By touch at 844 by 390, a long drag to the right from a relay's label is the browser's Back, and leaves the page. At 720 by 900, Open city's tab is out of sight, with no scroll bar, and a mouse's wheel doesn't bring it in. At 320 by 568, the buttons cover half of the score's two figures.
