# Reviews

## 2027-01-09, at 4105248

I read the rules and the page, and drove the built page in Chromium with a software GPU: by mouse at 1280 by 720, and by touch at 390 by 844 and 844 by 390. I tried moves that end off the canvas, by Escape, under the help and beside a report; Reset twice and Undo; two tabs on one map; full storage and a saved file cut short; and a lost GPU. The largest city, with 16 relays and 225 links of three lanes, took 0.13 s for an edit and 0.02 s for a beat. In 70 randomly edited shows over all seven scenes, with more than 700 tries at a move, no tile was wrong, early or late, no lane was overloaded and no floor was beaten. I had no real GPU or phone.

Spots are in the map's units, in which Amber's socket is at (27, 22). Each case starts with nothing saved, and paused.

### Bugs

**1. A move can cost a stadium some tiles for the rest of the show.**

- Input: in Missing key, tap Relay 1 so that it forwards, and cut Relay 2 to South. Drag from Relay 2 to (80, 70), link that Relay 3 to South, and tap it so that it blends. Choose Butterfly and then Missing key, for a fresh show at beat 30. The score is 152 against 152. Move Relay 3 to (105, 66), which makes it 146 against 146, and play on.
- Right: South receives all 128 packets and fills, as it does without the move, and as a whole show does at either spot. The ticket says "A move loses no packet", and README.md says of the beads that a move crowds out, "None is lost, but those arrive later".
- Seen: in beat 148 the page says "Nothing more is coming, and the screens lack 8 tiles". South stays at 120/128, with 124 packets received and 4 tied up, while its ghost gets all 128. The message points to South's report, which says "Your map fills it in beat 146" and names no relay to switch.

**2. On a phone, a tap on a short link switches a relay, and can't add a lane.**

- Input: in Open city at 390 by 844, by finger, drag from Rose to (83, 114), and from that Relay 5 to (94, 114). Tap the link between the two.
- Right: it gets a second lane, since README.md and the help say "Tap a link to add a lane". The page allowed both spots, and README.md's limits say only that close relays' labels can overlap each other.
- Seen: Relay 5's label lies over the link and the top of Relay 6. Each of 15 taps, at every half unit from (86, 114) to (93, 114), switched Relay 5 between forwarding and blending, and the link kept its one lane.

### For the owner to decide

- **Should a saved map keep its relays' names?** In Open city, plant Relay 5 and Relay 6, cut Relay 5's link, and plant another, which is called Relay 5. After a reload, the two have swapped names. Reset and Undo renumbers relays too. A report's advice goes by those names, and README.md says that a map comes back as it was saved.
- **Should the map take edits while it can't be seen?** After the GPU was lost, with no labels on the page, a swipe still cut a link and removed its relay, and that was saved. A cut has no Undo.
- **May a toast hide the stadiums' names on a phone?** README.md gives this as a limit. At 390 by 844, one toast covers all three of Open city's, so a tap on a name opens no report until it goes.
