import ./scenes { Scene }

// When the last blend lands, the ghost's screens have their own pictures and half of the other.
test "a full show is left up for a while, and then new pictures start" {
  var show = Show(Scene.butterfly.plan())
  show.skip(80)
  expect show.status == :sending
  show.skip(1)
  expect show.status == :full(81, 192)

  show.skip(beats_to_admire - 1)
  expect show.number == 0
  show.skip(1)
  expect show.number == 1 and show.status == :sending and show.reveals.is_empty()
  expect show.race.coded.tiles == gallery.tiles_for(1)
}

// The last blend lands in beat 81.
test "a stuck show waits for 50 beats, and then new pictures start" {
  var show = Show(Scene.missing_key.plan())
  show.skip(80)
  expect show.status == :sending
  show.skip(1)
  expect show.status == :stuck

  show.skip(49)
  expect show.number == 0
  show.skip(1)
  expect show.number == 1 and show.status == :sending
}

test "a stuck show carries on once the missing link is drawn" {
  var show = Show(Scene.missing_key.plan())
  show.skip(110)
  expect show.status == :stuck

  show.rewire(Scene.missing_key.solved_plan())
  expect show.status == :sending
  show.skip(16)

  // Azure's first tile left in beat 111, crossed 14 stretches, and undid Amber's as it landed.
  (key, undone) = (show.reveals[(3, 64)], show.reveals[(3, 0)])
  expect key.beat == 125 and key.tiles() == [64]
  expect undone.beat == 125 and undone.tiles() == [0, 64]
  expect show.filled_at(2) == 81 and show.filled_at(3) is none
}

test "an edit during a show reaches the ghost too" {
  var plan = Scene.butterfly.plan()
  var show = Show(plan)
  show.skip(30)

  // North had 16 tiles from Amber's own link, and 6 of Azure's by the narrow one.
  for _ in 0..plan.wires.size { plan.cut(0) }
  show.rewire(plan)
  show.skip(10)
  expect show.race.ghost.links.is_empty()
  expect race.count_shown(show.race.ghost, 2) == 16 + 6
}

// The threads, the fireworks and the lens all go by these notes.
test "a tile is noted in the very beat that it's solved, with packets that the screen holds" {
  set_time_limit(2m)
  var show = Show(each(Scene.no_news, Scene.two_rides, Scene.open_city).solved_plan())
  for _ in 0..60 {
    before = copy show.race.coded
    show.beat()
    for screen in show.plan.screens() {
      for tile in 0..packet.tile_count {
        note = show.reveals.get((screen.id, tile))
        expect (note is none) == (show.race.coded.shown(screen.id, tile) is none)
        if note is some(news) and before.shown(screen.id, tile) is none {
          expect news.beat == show.race.beats and news.tiles().has(tile)
          expect news.clues.all(clue => show.race.coded.held(screen.id).has(clue))
        }
      }
    }
  }
}
