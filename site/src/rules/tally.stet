// What a screen has made of the packets that it has received in this show.
import ./link { SiteId }
import ./network { Network }
import ./packet { tiles_per_picture }
import ./race

// `tied_up` are clues that it can't undo yet, and `needed` is how many more clues would fill it.
pub data Tally { received: Int, shown: Int, tied_up: Int, no_news: Int, needed: Int }

pub fn Tally.of(network: Network, screen: SiteId) -> Tally {
  (received, clues) = (network.held(screen).size, network.rank(screen))
  shown = race.count_shown(network, screen)
  Tally {
    received,
    shown,
    tied_up: clues - shown,
    no_news: received - clues,
    needed: network.source_count * tiles_per_picture - clues,
  }
}
