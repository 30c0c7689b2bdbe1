// A one-way link. It's divided into stretches, and its packets move on by one stretch in each beat.
//
// What a learner calls a link has three names in the code. A `Wire` is its place on the map: its
// ends, length and lanes. A `Link` is a wire with the packets that one show has on it, so the map
// and its ghost have the same wires, but links of their own. A `Cable`, in draw/, is a link as it's
// drawn. Otherwise, "cable" is only what the learner spends on wires, by the kilometer.
import ./packet { Packet, Tiles, all_fit, all_plain }

pub const widest = 3

pub type SiteId = Int
pub type Allowance = Int where 1 <= it <= widest
pub type Length = Int where 1 <= it <= 1000

// What a relay does when more than one packet is waiting.
pub type Mode = forward | blend

// `length` is the number of beats that a packet takes from one end to the other.
pub data Wire { from: SiteId, to: SiteId, length: Length, allowance: Allowance = 1 }

pub fn Wire.touches(self, site: SiteId) -> Bool { @from == site or @to == site }

pub fn Wire.other_end(self, site: SiteId) -> SiteId {
  if @from == site { @to } else { @from }
}

// They differ in their lengths and their lanes, if at all.
pub spec fn Wire.has_same_ends(self, other: Wire) -> Bool {
  @from == other.from and @to == other.to
}

// Each wire is the earlier one in its place, and no other.
pub spec fn have_same_ends(wires: [Wire], earlier: [Wire]) -> Bool {
  wires.size == earlier.size and every at, wire in wires {
    every place, kept in earlier { wire.has_same_ends(kept) == (place == at) }
  }
}

// Its queue has two parts, and a relay's label counts both as waiting. At the head are the `ready`
// packets, which lack only a lane: those that an edit sent back, and those that the sender has made
// since. Behind them are the `unprepared` ones, which it has yet to forward or blend. `taken`
// counts the sender's packets that have joined so far.
pub type Link {
  pub readonly wire: Wire,
  ready: List<Packet>,
  unprepared: List<Packet>,
  pub readonly stretches: List<List<Packet>>,
  taken: Size,
}
  claim @stretches.size == @wire.length
  // No more than the allowance passes any point of the link in a beat.
  claim every stretch in @stretches { stretch.size <= @wire.allowance }

pub spec fn Link.fits(self, tiles: Tiles) -> Bool {
  all_fit(@ready, tiles)
    and all_fit(@unprepared, tiles)
    and every stretch in @stretches { all_fit(stretch, tiles) }
}

pub spec fn Link.is_plain(self) -> Bool {
  all_plain(@ready)
    and all_plain(@unprepared)
    and every stretch in @stretches { all_plain(stretch) }
}

// The link's packets say nothing that these don't. Whatever pictures these could have come from,
// the link's could have too, which is so only if each of them is one of these or a blend of some.
pub spec fn Link.is_made_from(self, held: [Packet]) -> Bool {
  every tiles: Tiles {
    if all_fit(held, tiles) { @fits(tiles) }
  }
}

// It's the same link a beat later.
pub spec fn Link.follows(self, earlier: Link) -> Bool {
  @wire == earlier.wire
    and every at in 1..@stretches.size { @stretches[at] == earlier.stretches[at - 1] }
}

// It's the same link with another length or allowance. Each packet has crossed the same share of
// it, or is back at the head of the queue if there's no lane for it there, and not to be blended.
pub spec fn Link.is_resized_from(self, earlier: Link) -> Bool {
  wanted = rescaled(earlier.stretches, @wire.length)
  @wire.has_same_ends(earlier.wire)
    and @taken == earlier.taken
    and @ready == crowded_out(wanted, @wire.allowance) + earlier.ready
    and @unprepared == earlier.unprepared
    and every at, stretch in wanted {
      @stretches[at] == stretch[..min(stretch.size, @wire.allowance)]
    }
}

// The packets in the lanes beyond the allowance, oldest first.
pub spec fn crowded_out(stretches: [List<Packet>], allowance: Allowance) -> [Packet] {
  farthest = stretches.last() else return []
  farthest[min(farthest.size, allowance)..]
    + crowded_out(stretches[..stretches.size - 1], allowance)
}

// It has each packet as often as the earlier link did, under way or in its queue, and it will go
// on from the same one of its sender's.
pub spec fn Link.has_packets_of(self, earlier: Link) -> Bool {
  @taken == earlier.taken and @unprepared == earlier.unprepared and every sent: Packet {
    @ready.count_of(sent) + copies_in(@stretches, sent)
      == earlier.ready.count_of(sent) + copies_in(earlier.stretches, sent)
  }
}

spec fn copies_in(stretches: [List<Packet>], sent: Packet) -> Int {
  stretches.sum(stretch => stretch.count_of(sent))
}

// It has no packets, and has yet to take its sender's first.
pub spec fn Link.is_unused(self) -> Bool {
  @taken == 0 and @queue_size() == 0 and every stretch in @stretches { stretch.is_empty() }
}

// The link goes on from the earlier one that had its ends, or starts empty if there was none.
pub spec fn Link.carries_on_from(self, earlier: [Link]) -> Bool {
  if any kept in earlier { @wire.has_same_ends(kept.wire) } {
    any kept in earlier { @is_resized_from(kept) }
  } else {
    @is_unused()
  }
}

pub fn Link.new(wire: Wire) -> Link {
  claim result.wire == wire and result.is_unused()
  claim every tiles: Tiles { result.fits(tiles) }

  Link {
    wire,
    ready: [],
    unprepared: [],
    stretches: List.filled(wire.length, List<Packet>()),
    taken: 0,
  }
}

// The packets that reach the far end as this beat ends.
pub fn Link.arriving(self) -> [Packet] {
  claim result.size <= @wire.allowance

  @stretches[@stretches.size - 1]
}

pub fn Link.queue(self) -> List<Packet> { @ready + @unprepared }

pub fn Link.queue_size(self) -> Int { @ready.size + @unprepared.size }

// Whether it has carried all of the `offered` packets that its sender has.
pub fn Link.is_idle(self, offered: Size) -> Bool {
  @taken >= offered and @queue_size() == 0 and @stretches.all(stretch => stretch.is_empty())
}

// Moves every packet on, and fills the first stretch from the queue. `news` is all that the sender
// has to pass on, oldest first.
pub fn Link.advance(edit self, news: [Packet], mode: Mode) {
  claim @follows(old self)

  // The queue takes each piece of news once, and no lane stays empty while a packet waits.
  spec fresh = news[min(old @taken, news.size)..]
  spec queue = old @ready + old @unprepared + fresh
  claim @taken == news.size
  claim @queue_size() == 0 or @stretches[0].size == @wire.allowance
  claim @stretches[0].is_empty() == queue.is_empty()

  // Packets that were sent back leave first, in order and unchanged. What the sender makes of its
  // others doesn't depend on them, and follows them.
  spec undisturbed = make_rides(old @unprepared, fresh, (old @wire).allowance, mode)
  claim @stretches[0] + @ready == old @ready + undisturbed.0 and @unprepared == undisturbed.1

  // Forwarding sends the oldest packets just as they are.
  claim if mode == :forward { @stretches[0] + @ready + @unprepared == queue }
  claim if mode == :forward and (old self).is_plain() and all_plain(news) { @is_plain() }

  // It makes nothing up.
  claim every tiles: Tiles {
    if (old self).fits(tiles) and all_fit(news, tiles) { @fits(tiles) }
  }

  // The sender keeps its pace even while the lanes are taken. If it waited, other packets would
  // have come by then, and it would blend those.
  (rides, rest) =
    make_rides(replace(edit @unprepared, []), news[min(@taken, news.size)..], @wire.allowance, mode)
  (@unprepared, @taken) = (rest, news.size)

  var leaving = rides
  if not @ready.is_empty() {
    leaving = @ready + leaving
    @ready = leaving[min(leaving.size, @wire.allowance)..]
    leaving.truncate(@wire.allowance)
  }

  _ = @stretches.pop()
  @stretches.insert(0, leaving)
}

// What the sender makes for the link in a beat, and what it leaves unprepared.
fn make_rides(
  take unprepared: List<Packet>,
  fresh: [Packet],
  lanes: Allowance,
  mode: Mode,
) -> (List<Packet>, List<Packet>) {
  unprepared.extend(fresh)
  var rides = List<Packet>()
  while rides.size < lanes and not unprepared.is_empty() {
    rides.push(take_next(edit unprepared, mode))
  }

  (rides, unprepared)
}

// Takes the oldest packet. To blend, it adds the oldest one of each picture that it still lacks.
fn take_next(edit unprepared: List<Packet>, mode: Mode) -> Packet {
  proved require not unprepared.is_empty()
  claim every tiles: Tiles {
    if all_fit(old unprepared, tiles) { result.fits(tiles) and all_fit(unprepared, tiles) }
  }

  claim if mode == :forward {
    result == (old unprepared)[0] and unprepared == (old unprepared)[1..]
  }

  var ride = unprepared.remove(0)
  if mode == :forward { return ride }
  while unprepared.find_where(other => not other.shares_picture(ride)) is some(at) {
    passenger = unprepared.remove(at)
    prove every tiles: Tiles {
      if ride.fits(tiles) and passenger.fits(tiles) { ride.blend(passenger).fits(tiles) }
    } by {
      packet.blend_fits(ride, passenger, tiles)
    }

    ride = ride.blend(passenger)
  }

  ride
}

// Changes the length and the allowance. Packets that no longer fit go back to the head of the
// queue.
pub fn Link.resize(edit self, length: Length, allowance: Allowance) {
  claim @wire.length == length and @wire.allowance == allowance and @is_resized_from(old self)
  claim @has_packets_of(old self)
  claim if (old self).is_unused() { @is_unused() }
  claim if (old self).is_plain() { @is_plain() }
  claim every tiles: Tiles {
    if (old self).fits(tiles) { @fits(tiles) }
  }

  @stretches = rescaled(@stretches, length)
  for edit stretch in @stretches {
    if stretch.size > allowance {
      @ready = stretch[allowance..] + @ready
      stretch.truncate(allowance)
    }
  }

  (@wire.length, @wire.allowance) = (length, allowance)
}

// The same packets over this many stretches, each having crossed the same share of them, rounded
// down. Of those that come together, the oldest are first.
fn rescaled(stretches: [List<Packet>], length: Length) -> List<List<Packet>> {
  claim result.size == length
  claim every at, stretch in result { stretch == sharing(stretches, stretches.size, at, length) }
  claim if length == stretches.size { result == stretches }
  claim every sent: Packet { copies_in(result, sent) == copies_in(stretches, sent) }
  claim if stretches.all(stretch => stretch.is_empty()) {
    result.all(stretch => stretch.is_empty())
  }

  claim if every stretch in stretches { all_plain(stretch) } {
    every stretch in result { all_plain(stretch) }
  }

  claim every tiles: Tiles {
    if every stretch in stretches { all_fit(stretch, tiles) } {
      every stretch in result { all_fit(stretch, tiles) }
    }
  }

  var spread = List.filled(length, List<Packet>())
  for crossed, stretch in stretches {
    edit landing = spread[crossed * length / stretches.size]
    landing = stretch + landing
  }

  spread
}

// The packets whose share of `whole` stretches is at least `at` out of `length`, and less than one
// more, oldest first.
spec fn sharing(stretches: [List<Packet>], whole: Int, at: Int, length: Int) -> [Packet] {
  farthest = stretches.last() else return []
  crossed = stretches.size - 1
  nearer = sharing(stretches[..crossed], whole, at, length)
  if at * whole <= crossed * length < (at + 1) * whole { farthest + nearer } else { nearer }
}
