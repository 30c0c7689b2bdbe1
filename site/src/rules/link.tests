import random
import ./samples { blend_of }

// The tiles of each packet in the first stretch.
fn leaving(link: Link) -> List<List<Int>> {
  link.stretches[0].map(sent => sent.tiles().map(tile => Int(tile)))
}

fn plain(tiles: [packet.TileId]) -> List<Packet> { tiles.map(tile => blend_of([tile])) }

test "a packet takes a beat for each stretch" {
  var link = Link(Wire { from: 0, to: 1, length: 3 })
  for _ in 0..3 {
    expect link.arriving().is_empty()
    link.advance(plain([7]), :forward)
  }

  expect link.arriving() == plain([7]) and not link.is_idle(1)
  link.advance(plain([7]), :forward)
  expect link.is_idle(1) and not link.is_idle(2)
}

test "forwarding sends the oldest packets, up to the allowance" {
  var link = Link(Wire { from: 0, to: 1, length: 1, allowance: 2 })
  link.advance(plain([0, 64, 1]), :forward)
  expect leaving(link) == [[0], [64]] and link.queue() == plain([1])
}

test "blending takes the oldest packet of each picture, and doesn't wait for company" {
  var link = Link(Wire { from: 0, to: 1, length: 1 })
  news = plain([0, 1, 64, 65, 128, 2])
  rides: List<List<Int>> = [[0, 64, 128], [1, 65], [2]]
  for expected in rides {
    link.advance(news, :blend)
    expect leaving(link) == [expected]
  }
}

test "narrowing a link puts what no longer fits back in the queue" {
  var link = Link(Wire { from: 0, to: 1, length: 2, allowance: 3 })
  for _ in 0..2 { link.advance(plain([0, 1, 2, 3, 4, 5, 6]), :forward) }
  link.resize(2, 1)
  expect link.stretches == [plain([3]), plain([0])]
  expect link.queue() == plain([1, 2, 4, 5, 6])
}

// The numbers of the tiles in each stretch, none of which is blended.
fn places(link: Link) -> List<List<Int>> {
  link.stretches.map(stretch => stretch.map(sent => Int(sent.tiles()[0])))
}

// Tiles 0 to 9, after this many beats.
fn busy_link(length: Length, beats: Int, allowance: Allowance = 1) -> Link {
  var link = Link(Wire { from: 0, to: 1, length, allowance })
  for _ in 0..beats {
    link.advance(plain([0, 1, 2, 3, 4, 5, 6, 7, 8, 9]), :forward)
  }

  link
}

test "on a link of another length, each packet has crossed the same share, rounded down" {
  var link = busy_link(4, 4)
  link.resize(8, 1)
  expect places(link) == [[3], [], [2], [], [1], [], [0], []]
  link.resize(7, 1)
  expect places(link) == [[3], [2], [], [1], [], [0], []]
  expect link.queue() == plain([4, 5, 6, 7, 8, 9])
}

test "where a shorter link has no lane for a packet, the oldest stay and the rest go back" {
  var link = busy_link(8, 8)
  link.resize(4, 1)
  expect places(link) == [[6], [4], [2], [0]] and link.queue() == plain([1, 3, 5, 7, 8, 9])

  var wide = busy_link(3, 3, allowance: 2)
  wide.resize(1, 2)
  expect places(wide) == [[0, 1]] and wide.queue() == plain([2, 3, 4, 5, 6, 7, 8, 9])
}

test "however often a link is resized, each packet arrives just once" (
  sizes: List<(u8, Allowance)>,
) {
  news = plain(List.filled_by(40, tile => packet.TileId(tile)))
  var link = Link(Wire { from: 0, to: 1, length: 5 }), arrived = List<Packet>(), beats = 0
  while not link.is_idle(news.size) {
    if beats % 3 == 2 and sizes.get(beats / 3) is some((length, allowance)) {
      link.resize(1 + length % 12, allowance)
    }

    arrived.extend(link.arriving())
    link.advance(news, :forward)
    beats += 1
  }

  expect arrived.sorted_by(sent => sent.tiles()[0]) == news
}

// The packets on the link, oldest first.
fn riders(link: Link) -> List<Packet> { link.stretches.reversed().flat_map(stretch => stretch) }

// The twin's beads are taken off before each edit, so none of its own ever come back.
test "beads that go back leave again first and unchanged, and then the same blends follow" (
  seed: Int,
) {
  var rng = random.new(seed), link = Link(Wire { from: 0, to: 1, length: 6, allowance: 3 })
  var twin = copy link, news = List<Packet>(), owed = List<Packet>()
  for beat in 0..60 {
    if rng.below(5) == 0 {
      (length, allowance, before) = (1 + rng.below(8), 1 + rng.below(widest), riders(link))
      link.resize(length, allowance)
      owed = before.filter(rider => not riders(link).has(rider)) + owed
      for edit stretch in twin.stretches { stretch.clear() }
      twin.resize(length, allowance)
    }

    for picture in 0..packet.most_pictures {
      if beat < 40 and rng.below(2) == 0 { news.extend(plain([packet.tile_id(picture, beat)])) }
    }

    mode: Mode = if rng.below(4) == 0 { :forward } else { :blend }
    link.advance(news, mode)
    twin.advance(news, mode)
    owed.extend(twin.stretches[0])
    expect link.stretches[0] == owed[..min(owed.size, link.wire.allowance)]
    owed.remove_range(0, link.stretches[0].size)
    expect link.is_idle(news.size) == (riders(link).is_empty() and twin.unprepared.is_empty())
  }
}
