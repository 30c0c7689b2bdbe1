// A one-way link. It's divided into stretches, and its packets move on by one stretch in each beat.
import ./packet { Packet, Tiles, all_fit }

pub const widest = 3

pub type SiteId = Int
pub type Allowance = Int where 1 <= it <= widest
pub type Length = Int where 1 <= it <= 1000

// What a relay does when more than one packet is waiting.
pub type Mode = forward | blend

// `length` is the number of beats that a packet takes from one end to the other.
pub data Wire { from: SiteId, to: SiteId, length: Length, allowance: Allowance = 1 }

// `taken` counts the sender's packets that have joined the queue so far.
pub type Link {
  pub readonly wire: Wire,
  pub readonly waiting: List<Packet>,
  pub readonly stretches: List<List<Packet>>,
  taken: Size,
}
  claim @stretches.size == @wire.length
  // No more than the allowance passes any point of the link in a beat.
  claim every stretch in @stretches { stretch.size <= @wire.allowance }

pub spec fn Link.fits(self, tiles: Tiles) -> Bool {
  all_fit(@waiting, tiles) and every stretch in @stretches { all_fit(stretch, tiles) }
}

// The link's packets say nothing that these don't. Whatever pictures these could have come from,
// the link's could have too, which is so only if each of them is one of these or a blend of some.
pub spec fn Link.is_made_from(self, held: [Packet]) -> Bool {
  every tiles: Tiles {
    if all_fit(held, tiles) { @fits(tiles) }
  }
}

// It's the same link a beat later.
pub spec fn Link.follows(self, earlier: Link) -> Bool {
  @wire == earlier.wire
    and every at in 1..@stretches.size { @stretches[at] == earlier.stretches[at - 1] }
}

pub fn Link.new(wire: Wire) -> Link {
  claim result.wire == wire
  claim every tiles: Tiles { result.fits(tiles) }

  Link { wire, waiting: [], stretches: List.filled(wire.length, List<Packet>()), taken: 0 }
}

// The packets that reach the far end as this beat ends.
pub fn Link.arriving(self) -> List<Packet> {
  claim result.size <= @wire.allowance

  @stretches[@stretches.size - 1]
}

// Whether it has carried all of the `offered` packets that its sender has.
pub fn Link.is_idle(self, offered: Size) -> Bool {
  @taken >= offered and @waiting.is_empty() and @stretches.all(stretch => stretch.is_empty())
}

// Moves every packet on, and fills the first stretch from the queue. `news` is all that the sender
// has to pass on, oldest first.
pub fn Link.advance(edit self, news: [Packet], mode: Mode) {
  claim @follows(old self)

  // It makes nothing up.
  claim every tiles: Tiles {
    if (old self).fits(tiles) and all_fit(news, tiles) { @fits(tiles) }
  }

  if @taken < news.size { @waiting.extend(news[@taken..]) }
  @taken = news.size

  var leaving = List<Packet>()
  while leaving.size < @wire.allowance and not @waiting.is_empty() {
    leaving.push(take_next(edit @waiting, mode))
  }

  _ = @stretches.pop()
  @stretches.insert(0, leaving)
}

// Takes the oldest packet. To blend, it adds the oldest one of each picture that it still lacks.
fn take_next(edit waiting: List<Packet>, mode: Mode) -> Packet {
  proved require not waiting.is_empty()
  claim every tiles: Tiles {
    if all_fit(old waiting, tiles) { result.fits(tiles) and all_fit(waiting, tiles) }
  }

  claim if mode == :forward { result == (old waiting)[0] and waiting == (old waiting)[1..] }

  var ride = waiting.remove(0)
  if mode == :forward { return ride }
  while waiting.find_where(other => not other.shares_picture(ride)) is some(at) {
    invariant every tiles: Tiles {
      if all_fit(old waiting, tiles) { ride.fits(tiles) and all_fit(waiting, tiles) }
    }

    passenger = waiting.remove(at)
    prove every tiles: Tiles {
      if ride.fits(tiles) and passenger.fits(tiles) { ride.blend(passenger).fits(tiles) }
    } by {
      packet.blend_fits(ride, passenger, tiles)
    }

    ride = ride.blend(passenger)
  }

  ride
}

// Changes the allowance. Packets that no longer fit go back to the head of the queue.
pub fn Link.resize(edit self, allowance: Allowance) {
  claim @wire == Wire { ..old @wire, allowance }
  claim every tiles: Tiles {
    if (old self).fits(tiles) { @fits(tiles) }
  }

  for edit stretch in @stretches {
    while stretch.size > allowance { @waiting.insert(0, stretch.remove(stretch.size - 1)) }
  }

  @wire.allowance = allowance
}
