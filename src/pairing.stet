// Decides which item of one list to compare with which item of another, whatever their order.

import ./alike
import ./clues { Clues }
import ./pairs { Bond, Pair, Pairing, Positions, is_complete }
import ./path { Name }
import ./value { Value }

// The names of two lists' items.
pub type Names {
  pub readonly of_left: List<Name?>,
  pub readonly groups: Map<Name?, Positions>,  // The items with each name, and those with none.
}

pub fn Names.new(take of_left: List<Name?>, of_right: [Name?]) -> Names {
  var groups = Map<Name?, Positions>()
  for at, name in of_left { groups.get_or_insert(name, Positions {}).left.push(at) }
  for at, name in of_right { groups.get_or_insert(name, Positions {}).right.push(at) }
  Names { of_left, groups }
}

// Pairs each item of the shorter list with a different item of the longer. The pairs are in the
// order of `left`, and swapping the two lists gives the same pairs.
pub fn pair_up(left: [Value], right: [Value]) -> List<Pair> {
  claim is_complete(result, left.size, right.size)

  if left.size == 1 and right.size == 1 { return [Pair { left: 0, right: 0, bond: :firm }] }
  positions: List<Size> = List.filled_by(max(left.size, right.size), at => at)
  guess(Side(left, positions[..left.size]), Side(right, positions[..right.size]))
}

// As `pair_up`, but only guesses among items with the same name, and among those with none. Items
// that are left over are paired as strangers.
pub fn pair_by_name(left: [Value], right: [Value], names: Names) -> List<Pair> {
  claim is_complete(result, left.size, right.size)

  var pairing = Pairing.new(left.size, right.size)
  for name, group in names.groups {
    if name is not none and group.left.size == 1 and group.right.size == 1 {
      pairing.join(group.left[0], group.right[0], :firm)
      continue
    }

    for pair in guess_among(group, left, right) {
      // As strangers, these would be judged with items of other names, and share their noise.
      bond: Bond = if name is not none and pair.bond is :strangers { :loose } else { pair.bond }
      pairing.join(pair.left, pair.right, bond)
    }
  }

  rest = Positions { left: pairing.free_left(), right: pairing.free_right() }
  for pair in guess_among(rest, left, right) { pairing.join(pair.left, pair.right, :strangers) }
  pairing.finish()
}

// Pairs these items of the two lists by a guess.
fn guess_among(chosen: Positions, left: [Value], right: [Value]) -> List<Pair> {
  claim result.size == min(chosen.left.size, chosen.right.size)

  Positions { left: on_left, right: on_right } = chosen
  if on_left.is_empty() or on_right.is_empty() { return [] }

  (left_items, right_items) = (on_left.map(at => left[at]), on_right.map(at => right[at]))
  guess(Side(left_items, on_left), Side(right_items, on_right))
    .map(pair => Pair { left: on_left[pair.left], right: on_right[pair.right], bond: pair.bond })
}

// The items of one list that a guess is among.
type Side {
  items: [Value],
  positions: [Size],  // Where each is in its whole list.
  digests: List<u64>,
} where digests.size == items.size

fn Side.new(items: [Value], positions: [Size]) -> Side {
  Side { items, positions, digests: items.map(item => item.digest()) }
}

fn guess(left: Side, right: Side) -> List<Pair> {
  claim is_complete(result, left.items.size, right.items.size)

  if left.digests == right.digests {
    return List.filled_by(left.items.size, at => Pair { left: at, right: at, bond: :firm })
  }

  // Ties are broken from one side. If that were always the old reply's, a new version that copies
  // an old one could be charged with differences that the old copies' own comparison didn't show.
  if left.digests < right.digests {
    return loosen_repeats(pair_from_left(left, right), left, right)
  }

  loosen_repeats(pair_from_left(right, left), right, left)
    .map(pair => Pair { left: pair.right, right: pair.left, bond: pair.bond })
    .sorted_by(pair => pair.left)
}

// Makes five passes, from the surest to the least sure. Each takes only the items that are left.
fn pair_from_left(left: Side, right: Side) -> List<Pair> {
  claim is_complete(result, left.items.size, right.items.size)

  var pairing = Pairing.new(left.items.size, right.items.size)

  // 1. Items that are equal.
  pairing.pair_equal(at => left.digests[at], at => right.digests[at])
  if pairing.missing <= 0 { return pairing.finish() }

  // 2. Items that differ only in the order of their lists, unless that makes them different ids.
  // [1, 2] and [2, 1] are taken for two ids if the other list has either of them as it is.
  ids = clues.gather(left.items, right.items, :compound_ids)
  pairing.pair_equal(
    at => left.items[at].digest(ignores_order: true) +% ids.digest_of_unique(ids.of_left[at]),
    at => right.items[at].digest(ignores_order: true) +% ids.digest_of_unique(ids.of_right[at]),
  )
  if pairing.missing <= 0 { return pairing.finish() }

  // 3. Items that differ only in values which the other list doesn't have at all, such as times.
  found = clues.gather(left.items, right.items)
  pairing.pair_equal(at => found.digest(found.of_left[at]), at => found.digest(found.of_right[at]))

  // 4. Items that have something in common, from the most alike.
  alike.pair_alike(edit pairing, found, left.positions, right.positions)

  // 5. The rest, so that what they hold is still compared.
  pairing.pair_the_rest()
  pairing.finish()
    .map(pair => Pair { ..pair, bond: checked_bond(pair, left.items[pair.left], found) })
}

// Keeps items that are repeated from counting as a change in order, where that's in doubt.
fn loosen_repeats(pairs: [Pair], left: Side, right: Side) -> List<Pair> {
  doubtful_left = doubtful_repeats(left.digests, pairs, pair => pair.left)
  doubtful_right = doubtful_repeats(right.digests, pairs, pair => pair.right)
  pairs.map(pair => {
    is_doubtful =
      doubtful_left.has(left.digests[pair.left]) or doubtful_right.has(right.digests[pair.right])
    Pair { ..pair, bond: if is_doubtful and pair.bond is :firm { :loose } else { pair.bond } }
  })
}

// Equal items of one list could swap partners, so their positions only count if all of them have
// firm partners, in the same order. Returns the digests of the repeated items that don't.
fn doubtful_repeats(digests: [u64], pairs: [Pair], position: fn(Pair) -> Size) -> Set<u64> {
  var copies = Map<u64, Int>()
  copies.reserve(digests.size)
  for digest in digests { copies.increment(digest) }
  if copies.size == digests.size { return Set() }

  var doubtful = Set<u64>()
  firm = pairs.filter(pair => pair.bond is :firm)
  for digest, group in firm.group_by(pair => digests[position(pair)]) {
    if group.size < copies[digest] or not group.map(pair => pair.right).is_sorted() {
      doubtful.add(digest)
    }
  }

  doubtful
}

// Every item that can have a partner gets one, so some pairs have little in common.
fn checked_bond(pair: Pair, item: Value, found: Clues) -> Bond {
  // A scalar has no fields, so nothing is gained by telling a changed one from a new one.
  if item is not :scalar(_, _) and found.are_strangers(pair.left, pair.right) { return :strangers }

  // An empty list or object has no clues, but is still the same item as its equal.
  has_clues = not found.of_left[pair.left].is_empty()
  if has_clues and found.likeness(pair.left, pair.right) == 0.0 { :loose } else { pair.bond }
}
