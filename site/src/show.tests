import ./rules/network { Network }
import ./rules/plan { Spot }
import ./scenes { Scene }

// When the last blend lands, the ghost's screens have their own pictures and half of the other.
test "a full show is left up for a while, and then new pictures start" {
  var show = Show(Scene.butterfly.plan())
  show.skip(80)
  expect show.status == :sending
  show.skip(1)
  expect show.status == :full(81, 192)

  show.skip(beats_to_admire - 1)
  expect show.number == 0
  show.skip(1)
  expect show.number == 1 and show.status == :sending and show.reveals.is_empty()
  expect show.race.coded.tiles == gallery.tiles_for(1)
}

// The last blend lands in beat 81.
test "a stuck show waits for 50 beats, and then new pictures start" {
  var show = Show(Scene.missing_key.plan())
  show.skip(80)
  expect show.status == :sending
  show.skip(1)
  expect show.status == :stuck

  show.skip(49)
  expect show.number == 0
  show.skip(1)
  expect show.number == 1 and show.status == :sending
}

test "a stuck show carries on once the missing link is drawn" {
  var show = Show(Scene.missing_key.plan())
  show.skip(110)
  expect show.status == :stuck

  show.rewire(Scene.missing_key.solved_plan())
  expect show.status == :sending
  show.skip(16)

  // Azure's first tile left in beat 111, crossed 14 stretches, and undid Amber's as it landed.
  (key, undone) = (show.reveals[(3, 64)], show.reveals[(3, 0)])
  expect key.beat == 125 and key.tiles() == [64]
  expect undone.beat == 125 and undone.tiles() == [0, 64]
  expect show.filled_at(2) == 81 and show.filled_at(3) is none
}

test "an edit during a show reaches the ghost too" {
  var plan = Scene.butterfly.plan()
  var show = Show(plan)
  show.skip(30)

  // North had 16 tiles from Amber's own link, and 6 of Azure's by the narrow one.
  for _ in 0..plan.wires.size { plan.cut(0) }
  show.rewire(plan)
  show.skip(10)
  expect show.race.ghost.links.is_empty()
  expect race.count_shown(show.race.ghost, 2) == 16 + 6
}

// The threads, the fireworks and the lens all go by these notes.
test "a tile is noted in the very beat that it's solved, with packets that the screen holds" {
  set_time_limit(2m)
  var show = Show(each(Scene.no_news, Scene.two_rides, Scene.open_city).solved_plan())
  for _ in 0..60 {
    before = copy show.race.coded
    show.beat()
    for screen in show.plan.screens() {
      for tile in 0..packet.tile_count {
        note = show.reveals.get((screen.id, tile))
        expect (note is none) == (show.race.coded.shown(screen.id, tile) is none)
        if note is some(revealed) and before.shown(screen.id, tile) is none {
          expect revealed.beat == show.race.beats and revealed.tiles().has(tile)
          expect revealed.clues.all(clue => show.race.coded.held(screen.id).has(clue))
        }
      }
    }
  }
}

// Relay 5 is site 10, and Rose's tiles are numbered from 128.
test "beads ride along with a moved relay's link, on the map and in its ghost" {
  var plan = Scene.open_city.plan()
  var show = Show(plan)
  show.skip(30)
  plan.extend(2, Spot { x: 55, y: 114 })
  show.rewire(plan)
  show.skip(4)
  expect riders(show.race.coded) == [(0, 4), (1, 3), (2, 2), (3, 1)]

  plan.move(10, Spot { x: 83, y: 114 })
  show.rewire(plan)
  expect show.race.beats == 34 and plan.wires[9].length == 8
  for network in [show.race.coded, show.race.ghost] {
    expect riders(network) == [(0, 4), (2, 3), (4, 2), (6, 1)]
  }

  show.skip(1)
  for count in [1, 1, 2, 2, 3, 3, 4, 5] {
    show.skip(1)
    for network in [show.race.coded, show.race.ghost] {
      expect network.held(10).flat_map(got => got.tiles()).map(tile => tile - 127)
        == List.filled_by(count, k => k + 1)
    }
  }

  expect show.race.beats == 43
}

// The stretches that each packet on Rose's link to Relay 5 has crossed, and its tile's number.
fn riders(network: Network) -> List<(Int, Int)> {
  var found = List<(Int, Int)>()
  for crossed, stretch in network.links[9].stretches {
    for sent in stretch { found.push((crossed, sent.tiles()[0] - 127)) }
  }

  found
}

// Relay 3's link to South goes from 7 stretches to 2, so five of its beads go back to its queue.
test "a move that shortens a full link overloads no lane, and the show still fills" {
  var plan = Scene.missing_key.plan()
  plan.extend(1, Spot { x: 77, y: 62 })
  plan.connect(6, 3)
  var show = Show(plan)
  show.skip(20)
  plan.move(6, Spot { x: 112, y: 66 })
  show.rewire(plan)
  for network in [show.race.coded, show.race.ghost] {
    expect network.links[7].stretches.map(stretch => stretch.size) == [1, 1]
    expect network.longest_queue(6).size == 5
  }

  while show.status == :sending { show.beat() }
  expect show.status is :full(_, _) and show.race.coded.held(3).size == 128
}
