// The rule on two items in the same position: they're paired, unless one of them has another
// partner that's at least as alike.

import ./clues { Clues, Offer }
import ./pairs { Pairing }

pub type Places {
  // For each item, what the one in the same position offers, if both were free and they have
  // anything in common.
  of_left: List<Offer?>,
  of_right: List<Offer?>,
  already_paired: Int = 0,  // How many items an earlier pass paired in the same position.
  are_unmoved: Bool = false,
}

// The items may be only some of their lists', so the positions say where each is in the whole list.
pub fn Places.new(
  pairing: Pairing,
  found: Clues,
  left_positions: [Size],
  right_positions: [Size],
) -> Places {
  var places = Places {
    of_left: List.filled(left_positions.size, none),
    of_right: List.filled(right_positions.size, none),
  }

  for left, position in left_positions {
    right = right_positions.partition_point(other => other < position)
    if right_positions.get(right) != position { continue }
    if pairing.pairs[left]?.right == right { places.already_paired += 1 }
    if not pairing.are_free(left, right) { continue }

    offer = found.offer(left, right)
    if offer.likeness == 0.0 { continue }
    places.of_left[left] = offer
    places.of_right[right] = offer
  }

  places
}

// The offer that an item's other partners have to beat. A search starts from this, since in a long
// list it may end before it meets the item in the same position.
pub fn Places.standing_offer(self, left: Size, pairing: Pairing) -> Offer? {
  own = try @of_left[left]
  if pairing.is_taken[own.right] { none } else { own }
}

// The items are taken not to have moved if most of them share as many clues with the one in the
// same position as with their best offer.
pub fn Places.decide_if_unmoved(edit self, best_offers: [Offer], found: Clues) {
  staying = best_offers.count(best => {
    @of_left[best.left] is some(own) and shares_as_many(own, best, found)
  })

  @are_unmoved = @already_paired + staying > min(@of_left.size, @of_right.size) / 2
}

// Whether each of the rival's two items may be parted from the one in its position.
pub fn Places.allows(self, rival: Offer, pairing: Pairing, found: Clues) -> Bool {
  @gives_way(@of_left[rival.left], rival, pairing, found)
    and @gives_way(@of_right[rival.right], rival, pairing, found)
}

fn Places.gives_way(self, place: Offer?, rival: Offer, pairing: Pairing, found: Clues) -> Bool {
  own = place else return true
  if not pairing.are_free(own.left, own.right) { return true }
  if rival.likeness < own.likeness { return false }

  // A rare value that matches by chance can outweigh several steady ones, so clues are counted too.
  // But in a shuffled list, it's the items in the same position that match by chance.
  not @are_unmoved or found.share_id(rival.left, rival.right) or shares_as_many(rival, own, found)
}

fn shares_as_many(offer: Offer, other: Offer, found: Clues) -> Bool {
  found.shared_count(offer.left, offer.right) >= found.shared_count(other.left, other.right)
}
