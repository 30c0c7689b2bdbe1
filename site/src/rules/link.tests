import ./samples { blend_of }

// The tiles of each packet in the first stretch.
fn leaving(link: Link) -> List<List<Int>> {
  link.stretches[0].map(sent => sent.tiles().map(tile => Int(tile)))
}

fn plain(tiles: [packet.TileId]) -> List<Packet> { tiles.map(tile => blend_of([tile])) }

test "a packet takes a beat for each stretch" {
  var link = Link(Wire { from: 0, to: 1, length: 3 })
  for _ in 0..3 {
    expect link.arriving().is_empty()
    link.advance(plain([7]), :forward)
  }

  expect link.arriving() == plain([7]) and not link.is_idle(1)
  link.advance(plain([7]), :forward)
  expect link.is_idle(1) and not link.is_idle(2)
}

test "forwarding sends the oldest packets, up to the allowance" {
  var link = Link(Wire { from: 0, to: 1, length: 1, allowance: 2 })
  link.advance(plain([0, 64, 1]), :forward)
  expect leaving(link) == [[0], [64]] and link.waiting == plain([1])
}

test "blending takes the oldest packet of each picture, and doesn't wait for company" {
  var link = Link(Wire { from: 0, to: 1, length: 1 })
  news = plain([0, 1, 64, 65, 128, 2])
  rides: List<List<Int>> = [[0, 64, 128], [1, 65], [2]]
  for expected in rides {
    link.advance(news, :blend)
    expect leaving(link) == [expected]
  }
}

test "narrowing a link puts what no longer fits back in the queue" {
  var link = Link(Wire { from: 0, to: 1, length: 2, allowance: 3 })
  for _ in 0..2 { link.advance(plain([0, 1, 2, 3, 4, 5, 6]), :forward) }
  link.resize(1)
  expect link.stretches == [plain([3]), plain([0])]
  expect link.waiting == plain([1, 2, 4, 5, 6])
}
