// Pairs each free item with the one that it's most like, beginning with the closest likenesses.

import ./clues { Clues, Offer }
import ./pairs { Pairing }
import ./places { Places }

// How many possible partners an item is measured against. This keeps the work on a long list
// linear.
pub const max_candidates = 256

pub fn pair_alike(
  edit pairing: Pairing,
  found: Clues,
  left_positions: [Size],
  right_positions: [Size],
) {
  proved require pairing.is_sound(pairing.pairs.size, pairing.is_taken.size)
  claim pairing.is_sound(old pairing.pairs.size, old pairing.is_taken.size)

  if pairing.missing == 0 { return }

  var places = Places(pairing, found, left_positions, right_positions)
  var holders = found.all.map(clue => clue.right.reversed())
  var offers = pairing.free_left().filter_map(left => {
    best_offer(left, pairing, found, places, edit holders, _ => true)
  })

  places.decide_if_unmoved(offers, found)

  // An item whose best partner has gone waits a turn, so that it can't take another's best.
  for is_last_turn in [false, true] {
    offers.sort_by(offer => -offer.likeness)
    var waiting = List<Offer>()
    for offer in offers {
      best = best_offer(offer.left, pairing, found, places, edit holders, rival => {
        places.allows(rival, pairing, found)
      })

      if best is some(chosen) and (is_last_turn or chosen.likeness >= offer.likeness) {
        pairing.join(chosen.left, chosen.right, :firm)
      } else {
        waiting.push(best else Offer { ..offer, likeness: 0.0 })
      }
    }

    offers = waiting
  }
}

// `holders` has the items on the right that have each clue, last first. Taken ones are dropped from
// it as they're met.
fn best_offer(
  left: Size,
  pairing: Pairing,
  found: Clues,
  places: Places,
  edit holders: [List<Size>],
  is_allowed: fn(Offer) -> Bool,
) -> Offer? {
  var best = places.standing_offer(left, pairing), tried = 0
  var unexplored = 0.0
  for clue in found.of_left[left] { unexplored += found.weights[clue] }

  for clue in found.of_left[left].sorted_by(clue => -found.weights[clue]) {
    // An item that hasn't been met yet can only share the clues that are left.
    if best is some(offer) and offer.likeness > unexplored { break }
    unexplored -= found.weights[clue]

    for at in reverse 0..holders[clue].size {
      right = holders[clue][at]
      if pairing.is_taken[right] {
        _ = holders[clue].swap_remove(at)
        continue
      }

      offer = found.offer(left, right)
      if (best.map(rival => beats(offer, rival)) else true) and is_allowed(offer) { best = offer }
      tried += 1
      if tried == max_candidates { return best }
    }
  }

  best
}

// Of two partners that are equally alike, the nearer is better.
fn beats(offer: Offer, rival: Offer) -> Bool {
  if offer.likeness != rival.likeness { return offer.likeness > rival.likeness }
  (offer.left - offer.right).abs() < (rival.left - rival.right).abs()
}
