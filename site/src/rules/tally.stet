// What a screen has made of the packets that it has received in this show.
import ./link { SiteId }
import ./network { Network, each_tile_takes_a_clue }
import ./packet { tiles_per_picture }
import ./race

// `tied_up` are clues that it can't undo yet, and `needed` is how many more clues would fill it.
pub data Tally { received: Int, shown: Int, tied_up: Int, no_news: Int, needed: Int }

pub fn Tally.of(network: Network, screen: SiteId) -> Tally {
  spec total = network.source_count * tiles_per_picture
  claim result.received == network.held(screen).size and result.shown == network.count_shown(screen)

  // The three parts are never negative, and add up to the packets received.
  claim result.shown >= 0 and result.tied_up >= 0 and result.no_news >= 0
  claim result.shown + result.tied_up + result.no_news == result.received

  // No clues are needed exactly when the screen is full.
  claim result.needed == total - result.shown - result.tied_up and result.needed >= 0
  claim (result.needed == 0) == (result.shown == total)

  proof each_tile_takes_a_clue(network, screen)
  (received, clues) = (network.held(screen).size, network.rank(screen))
  shown = race.count_shown(network, screen)
  Tally {
    received,
    shown,
    tied_up: clues - shown,
    no_news: received - clues,
    needed: network.source_count * tiles_per_picture - clues,
  }
}
