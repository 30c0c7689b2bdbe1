// A slow, plain network, written from README.md, for other tests to compare the real one with. It
// shares no code with that one, and follows only which tiles each packet has.
import ./link { SiteId, Wire }
import ./packet { Packet }

// The tiles in a packet. Each picture has a word, with a bit for each of its tiles.
pub type Label = [u64; 3]

pub fn label_of(sent: Packet) -> Label {
  words = sent.label.words.map(word => u64(word))
  [words[0] | (words[1] << 32), words[2] | (words[3] << 32), words[4] | (words[5] << 32)]
}

fn lone(tile: Int) -> Label {
  var label: Label = [0, 0, 0]
  label[tile / 64] = u64(1) << (tile % 64)
  label
}

fn blended(a: Label, b: Label) -> Label { [a[0] ^ b[0], a[1] ^ b[1], a[2] ^ b[2]] }

fn overlap(a: Label, b: Label) -> Bool {
  (a[0] != 0 and b[0] != 0) or (a[1] != 0 and b[1] != 0) or (a[2] != 0 and b[2] != 0)
}

// `basis` is filed by each label's lowest tile.
data Knowledge { held: List<Label> = [], news: List<Label> = [], basis: Map<Int, Label> = Map() }

fn lowest(label: Label) -> Int? {
  picture = try label.find_where(word => word != 0)
  picture * 64 + label[picture].trailing_zeros()
}

// What's left of a label once all that's known has been blended out of it.
fn Knowledge.remainder(self, label: Label) -> Label {
  var rest = label
  while lowest(rest) is some(tile) and @basis.get(tile) is some(known) {
    rest = blended(rest, known)
  }

  rest
}

fn Knowledge.add(edit self, label: Label) {
  @held.push(label)
  rest = @remainder(label)
  if lowest(rest) is some(tile) {
    @basis[tile] = rest
    @news.push(label)
  }
}

// A packet on a link, and how many stretches it has crossed.
pub data Rider { label: Label, crossed: Int = 0 }

// `riders` are in the order that they set out. `owed` are those that an edit sent back, and then
// what the sender would have sent since, had they not come back.
pub data Pipe {
  wire: Wire,
  queue: List<Label> = [],
  owed: List<Label> = [],
  riders: List<Rider> = [],
  queued: Int = 0,
}

pub type Model { pub readonly pipes: List<Pipe> = [], sites: Map<SiteId, Knowledge> = Map() }

pub fn Model.new(source_count: Int) -> Model {
  var model = Model {}
  for tile in 0..source_count * 64 {
    model.sites.get_or_insert(tile / 64, Knowledge {}).add(lone(tile))
  }

  model
}

pub fn Model.held(self, site: SiteId) -> List<Label> { @sites.get(site)?.held else [] }

pub fn Model.knows(self, site: SiteId, tile: Int) -> Bool { @can_work_out(site, lone(tile)) }

pub fn Model.can_work_out(self, site: SiteId, label: Label) -> Bool {
  knowledge = @sites.get(site) else return false
  lowest(knowledge.remainder(label)) is none
}

// Gives the site that tile, and sees which others come out.
pub fn Model.freed_by(self, site: SiteId, given: Int) -> List<Int> {
  var helped = copy self, freed = List<Int>()
  helped.sites.get_or_insert(site, Knowledge {}).add(lone(given))
  for tile in 0..192 {
    if tile != given and helped.knows(site, tile) and not @knows(site, tile) { freed.push(tile) }
  }

  freed
}

// Packets received, shown, tied up and no news, and then the clues needed.
pub fn Model.counts(self, site: SiteId) -> [Int; 5] {
  var earlier = Knowledge {}, no_news = 0, shown = 0
  for label in @held(site) {
    if lowest(earlier.remainder(label)) is none { no_news += 1 }
    earlier.add(label)
  }

  for tile in 0..192 {
    if @knows(site, tile) { shown += 1 }
  }

  tied_up = earlier.held.size - shown - no_news
  [earlier.held.size, shown, tied_up, no_news, 192 - shown - tied_up]
}

pub fn Model.knows_all(self, site: SiteId, tile_count: Int) -> Bool {
  @sites.get(site)?.news.size == tile_count
}

pub fn Model.rewire(edit self, wires: [Wire]) {
  @pipes = wires.map(wire => {
    earlier = @pipes.first_where(pipe => (pipe.wire.from, pipe.wire.to) == (wire.from, wire.to))
      else return Pipe { wire }
    var riders = List<Rider>(), sent_back = List<Label>()
    for rider in earlier.riders {
      // As many whole stretches as make no greater a share of the link.
      var crossed = 0
      while (crossed + 1) * earlier.wire.length <= rider.crossed * wire.length { crossed += 1 }
      abreast = riders.count(other => other.crossed == crossed)
      if abreast < wire.allowance {
        riders.push(Rider { ..rider, crossed })
      } else {
        sent_back.push(rider.label)
      }
    }

    Pipe { ..earlier, wire, owed: sent_back + earlier.owed, riders }
  })
}

pub fn Model.beat(edit self, blenders: [SiteId]) {
  for edit pipe in @pipes {
    for edit rider in pipe.riders { rider.crossed += 1 }
    while pipe.riders.first()?.crossed == Int(pipe.wire.length) {
      @sites.get_or_insert(pipe.wire.to, Knowledge {}).add(pipe.riders.remove(0).label)
    }
  }

  for edit pipe in @pipes {
    news = @sites.get(pipe.wire.from)?.news else []
    pipe.queue.extend(news[pipe.queued..])
    pipe.queued = news.size
    for _ in 0..pipe.wire.allowance { pipe.send(blenders.has(pipe.wire.from)) }
  }
}

fn Pipe.send(edit self, blends: Bool) {
  var ride: Label? = none, left = List<Label>()
  for label in @queue {
    match ride {
      none => ride = label
      some(so_far) if blends and not overlap(so_far, label) => ride = blended(so_far, label)
      else => left.push(label)
    }
  }

  @queue = left
  if ride is some(label) { @owed.push(label) }
  if not @owed.is_empty() { @riders.push(Rider { label: @owed.remove(0) }) }
}
