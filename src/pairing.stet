// Decides which item of one list to compare with which item of another, whatever their order.

import ./clues { Clues }
import ./path { Name }
import ./value { Value }

// How many possible partners an item is measured against. This keeps the work on a long list
// linear.
const max_candidates = 256

pub type Bond =
  | firm       // These are the same item, so their positions say whether the order changed.
  | loose      // Others would have paired as well, so their positions say nothing.
  | strangers  // These are different things, each of which only one list has.

pub data Pair { left: Size, right: Size, bond: Bond }

// The positions of some items of each list, in order.
pub data Positions { left: List<Size> = [], right: List<Size> = [] }

// The names of two lists' items.
pub type Names {
  pub readonly of_left: List<Name?>,
  pub readonly groups: Map<Name?, Positions>,  // The items with each name, and those with none.
}

pub fn Names.new(take of_left: List<Name?>, of_right: [Name?]) -> Names {
  var groups = Map<Name?, Positions>()
  for at, name in of_left { groups.get_or_insert(name, Positions {}).left.push(at) }
  for at, name in of_right { groups.get_or_insert(name, Positions {}).right.push(at) }
  Names { of_left, groups }
}

// Whether each item of the shorter list has a partner of its own in the longer.
pub spec fn is_complete(pairs: [Pair], left_size: Int, right_size: Int) -> Bool {
  pairs.size == min(left_size, right_size)
    and (every pair in pairs { pair.left < left_size and pair.right < right_size })
    and every i, a in pairs {
      every j, b in pairs { i == j or (a.left != b.left and a.right != b.right) }
    }
}

// Pairs each item of the shorter list with a different item of the longer. The pairs are in the
// order of `left`, and swapping the two lists gives the same pairs.
pub fn pair_up(left: [Value], right: [Value]) -> List<Pair> {
  claim is_complete(result, left.size, right.size)

  if left.size == 1 and right.size == 1 { return [Pair { left: 0, right: 0, bond: :firm }] }
  guess(left, right, List.filled_by(min(left.size, right.size), at => (at, at)))
}

// `in_place` has each two of these items that are in the same position in their whole lists.
fn guess(left: [Value], right: [Value], in_place: [(Size, Size)]) -> List<Pair> {
  claim is_complete(result, left.size, right.size)

  left_digests = left.map(item => item.digest())
  right_digests = right.map(item => item.digest())
  if left_digests == right_digests {
    return List.filled_by(left.size, at => Pair { left: at, right: at, bond: :firm })
  }

  // Ties are broken from one side. If that were always the old reply's, a new version that copies
  // an old one could be charged with differences that the old copies' own comparison didn't show.
  if left_digests < right_digests {
    return pair_from_left(left, right, left_digests, right_digests, in_place)
  }

  pair_from_left(right, left, right_digests, left_digests, in_place.map(((a, b)) => (b, a)))
    .map(pair => Pair { left: pair.right, right: pair.left, bond: pair.bond })
    .sorted_by(pair => pair.left)
}

// As `pair_up`, but only guesses among items with the same name, and among those with none. Items
// that are left over are paired as strangers.
pub fn pair_by_name(left: [Value], right: [Value], names: Names) -> List<Pair> {
  claim is_complete(result, left.size, right.size)

  var pairing = Pairing.new(left.size, right.size)
  for name, group in names.groups {
    if name is not none and group.left.size == 1 and group.right.size == 1 {
      pairing.join(group.left[0], group.right[0], :firm)
      continue
    }

    for pair in group.pairs(left, right) {
      // As strangers, namesakes would be judged with items of other names, and share their noise.
      bond: Bond = if name is not none and pair.bond is :strangers { :loose } else { pair.bond }
      pairing.join(pair.left, pair.right, bond)
    }
  }

  rest = Positions { left: pairing.free_left(), right: pairing.free_right() }
  for pair in rest.pairs(left, right) { pairing.join(pair.left, pair.right, :strangers) }
  pairing.finish()
}

// Pairs these items of the two lists by a guess.
fn Positions.pairs(self, left: [Value], right: [Value]) -> List<Pair> {
  claim result.size == min(@left.size, @right.size)

  if @left.is_empty() or @right.is_empty() { return [] }

  var in_place = List<(Size, Size)>()
  for at, position in @left {
    across = @right.partition_point(other => other < position)
    if @right.get(across) == position { in_place.push((at, across)) }
  }

  guess(@left.map(at => left[at]), @right.map(at => right[at]), in_place)
    .map(pair => Pair { left: @left[pair.left], right: @right[pair.right], bond: pair.bond })
}

fn pair_from_left(
  left: [Value],
  right: [Value],
  left_digests: [u64],
  right_digests: [u64],
  in_place: [(Size, Size)],
) -> List<Pair> {
  claim is_complete(result, left.size, right.size)

  var pairing = Pairing.new(left.size, right.size)
  pairing.pair_equal(at => left_digests[at], at => right_digests[at])
  if pairing.missing > 0 {
    (left_ids, right_ids) = clues.shared_compound_ids(left, right)
    pairing.pair_equal(
      at => left[at].digest(ignores_order: true) +% left_ids[at],
      at => right[at].digest(ignores_order: true) +% right_ids[at],
    )
  }

  pairs = if pairing.missing <= 0 {
    pairing.finish()
  } else {
    found = clues.gather(left, right)
    pairing.pair_equal(
      at => found.digest(found.of_left[at]),
      at => found.digest(found.of_right[at]),
    )
    pairing.pair_alike(found, in_place)
    pairing.pair_the_rest()
    pairing.finish().map(pair => Pair { ..pair, bond: checked_bond(pair, left[pair.left], found) })
  }

  doubtful_left = doubtful_repeats(left_digests, pairs, pair => pair.left)
  doubtful_right = doubtful_repeats(right_digests, pairs, pair => pair.right)
  pairs.map(pair => {
    is_doubtful =
      doubtful_left.has(left_digests[pair.left]) or doubtful_right.has(right_digests[pair.right])
    Pair { ..pair, bond: if is_doubtful and pair.bond is :firm { :loose } else { pair.bond } }
  })
}

// Equal items of one list could swap partners, so their positions only count if all of them have
// firm partners, in the same order. Returns the digests of the repeated items that don't.
fn doubtful_repeats(digests: [u64], pairs: [Pair], position: fn(Pair) -> Size) -> Set<u64> {
  var copies = Map<u64, Int>()
  for digest in digests { copies.increment(digest) }
  if copies.size == digests.size { return Set() }

  var doubtful = Set<u64>()
  firm = pairs.filter(pair => pair.bond is :firm)
  for digest, group in firm.group_by(pair => digests[position(pair)]) {
    if group.size < copies[digest] or not group.map(pair => pair.right).is_sorted() {
      doubtful.add(digest)
    }
  }

  doubtful
}

// Every item that can have a partner gets one, so some pairs have little in common.
fn checked_bond(pair: Pair, item: Value, found: Clues) -> Bond {
  // A scalar has no fields, so nothing is gained by telling a changed one from a new one.
  if item is not :scalar(_, _) and found.are_strangers(pair.left, pair.right) { return :strangers }

  // An empty list or object has no clues, but is still the same item as its equal.
  has_clues = not found.of_left[pair.left].is_empty()
  if has_clues and found.likeness(pair.left, pair.right) == 0.0 { :loose } else { pair.bond }
}

type Pairing {
  pairs: List<Pair?>,    // For each item on the left.
  is_taken: List<Bool>,  // For each item on the right.
  missing: Int,
}

spec fn Pairing.is_sound(self, left_size: Int, right_size: Int) -> Bool {
  @pairs.size == left_size
    and @is_taken.size == right_size
    and (every at, slot in @pairs {
      if slot is some(pair) {
        pair.left == at and pair.right < right_size and @is_taken[pair.right]
      }
    })
    and (every i, a in @pairs {
      every j, b in @pairs {
        if i != j and a is some(x) and b is some(y) { x.right != y.right }
      }
    })
    and @pairs.count(slot => slot is not none) == min(left_size, right_size) - @missing
    and @is_taken.count(is_taken => is_taken) == min(left_size, right_size) - @missing
}

fn Pairing.new(left_size: Size, right_size: Size) -> Pairing {
  claim result.is_sound(left_size, right_size)

  Pairing {
    pairs: List.filled(left_size, none),
    is_taken: List.filled(right_size, false),
    missing: min(left_size, right_size),
  }
}

fn Pairing.join(edit self, left: Size, right: Size, bond: Bond) {
  require @pairs[left] is none and not @is_taken[right]
  proved require @is_sound(@pairs.size, @is_taken.size)
  claim @is_sound(old @pairs.size, old @is_taken.size)
  claim @missing == old @missing - 1

  @pairs[left] = Pair { left, right, bond }
  @is_taken[right] = true
  @missing -= 1
}

fn Pairing.finish(self) -> List<Pair> {
  proved require @is_sound(@pairs.size, @is_taken.size) and @missing <= 0
  claim is_complete(result, @pairs.size, @is_taken.size)

  var made = List<Pair>()
  for at, slot in @pairs {
    invariant made.size == @pairs[..at].count(each => each is not none)
    invariant every pair in made { pair.left < at and @pairs[pair.left] == pair }

    if slot is some(pair) { made.push(pair) }
  }

  made
}

fn Pairing.free_left(self) -> List<Size> {
  claim result.size == @pairs.size - @pairs.count(slot => slot is not none)

  var free = List<Size>()
  for at, pair in @pairs {
    if pair is none { free.push(at) }
  }

  free
}

fn Pairing.free_right(self) -> List<Size> {
  claim result.size == @is_taken.size - @is_taken.count(is_taken => is_taken)

  var free = List<Size>()
  for at, is_taken in @is_taken {
    if not is_taken { free.push(at) }
  }

  free
}

// Pairs the free items that have the same hash, first with first.
fn Pairing.pair_equal(edit self, left_hash: fn(Size) -> u64, right_hash: fn(Size) -> u64) {
  proved require @is_sound(@pairs.size, @is_taken.size)
  claim @is_sound(old @pairs.size, old @is_taken.size)

  if @missing == 0 { return }

  var groups = Map<u64, Positions>()
  for at in @free_left() {
    groups.get_or_insert(left_hash(at), Positions {}).left.push(at)
  }

  for at in @free_right() {
    if edit groups.get(right_hash(at)) is some(group) { group.right.push(at) }
  }

  for _, group in groups {
    // If one side has more copies, there's no telling which of them is the extra one.
    bond: Bond = if group.left.size == group.right.size { :firm } else { :loose }
    for at in 0..min(group.left.size, group.right.size) {
      @join(group.left[at], group.right[at], bond)
    }
  }
}

type Offer { left: Size, right: Size, likeness: F64 }

// For each item, what the one in the same position offers, if they have anything in common.
type Places { of_left: List<Offer?>, of_right: List<Offer?> }

// Pairs each free item with the one that it's most like, beginning with the closest likenesses.
fn Pairing.pair_alike(edit self, found: Clues, in_place: [(Size, Size)]) {
  proved require @is_sound(@pairs.size, @is_taken.size)
  claim @is_sound(old @pairs.size, old @is_taken.size)

  if @missing == 0 { return }

  places = @places(found, in_place)
  var holders = found.all.map(clue => clue.right.reversed())
  var offers =
    @free_left().filter_map(left => @best_offer(left, found, places, edit holders, _ => true))
  are_unmoved = @look_unmoved(found, in_place, places, offers)

  // An item whose best partner has gone waits a turn, so that it can't take another's best.
  for is_last_turn in [false, true] {
    offers.sort_by(offer => -offer.likeness)
    var waiting = List<Offer>()
    for offer in offers {
      best = @best_offer(offer.left, found, places, edit holders, rival => {
        @may_part(places.of_left[rival.left], rival, found, are_unmoved)
          and @may_part(places.of_right[rival.right], rival, found, are_unmoved)
      })

      if best is some(chosen) and (is_last_turn or chosen.likeness >= offer.likeness) {
        @join(chosen.left, chosen.right, :firm)
      } else {
        waiting.push(best else Offer { ..offer, likeness: 0.0 })
      }
    }

    offers = waiting
  }
}

fn Pairing.are_free(self, left: Size, right: Size) -> Bool {
  @pairs[left] is none and not @is_taken[right]
}

fn Pairing.places(self, found: Clues, in_place: [(Size, Size)]) -> Places {
  var places = Places {
    of_left: List.filled(@pairs.size, none),
    of_right: List.filled(@is_taken.size, none),
  }

  for (left, right) in in_place {
    if not @are_free(left, right) { continue }
    offer = Offer { left, right, likeness: found.likeness(left, right) }
    if offer.likeness == 0.0 { continue }
    places.of_left[left] = offer
    places.of_right[right] = offer
  }

  places
}

// Whether most items share as many clues with the one in the same position as with their best
// offer.
fn Pairing.look_unmoved(
  self,
  found: Clues,
  in_place: [(Size, Size)],
  places: Places,
  offers: [Offer],
) -> Bool {
  paired = in_place.count(((left, right)) => @pairs[left]?.right == right)
  unpaired = offers.count(best => {
    places.of_left[best.left] is some(own) and own.shared_count(found) >= best.shared_count(found)
  })

  paired + unpaired > min(@pairs.size, @is_taken.size) / 2
}

// Two items in the same position are only parted for a rival that's at least as alike.
fn Pairing.may_part(self, place: Offer?, rival: Offer, found: Clues, are_unmoved: Bool) -> Bool {
  own = place else return true
  if not @are_free(own.left, own.right) { return true }
  if rival.likeness < own.likeness { return false }

  // A rare value that matches by chance can outweigh several steady ones, so clues are counted too.
  // But in a shuffled list, it's the items in the same position that match by chance.
  not are_unmoved
    or found.share_id(rival.left, rival.right)
    or rival.shared_count(found) >= own.shared_count(found)
}

// `holders` has the items on the right that have each clue, last first. Taken ones are dropped from
// it as they're met.
fn Pairing.best_offer(
  self,
  left: Size,
  found: Clues,
  places: Places,
  edit holders: [List<Size>],
  is_allowed: fn(Offer) -> Bool,
) -> Offer? {
  // In a long list, the search may end before it meets the item in the same position.
  var best: Offer? = none, tried = 0
  if places.of_left[left] is some(own) and not @is_taken[own.right] { best = own }

  var unexplored = 0.0
  for clue in found.of_left[left] { unexplored += found.weights[clue] }

  for clue in found.of_left[left].sorted_by(clue => -found.weights[clue]) {
    // An item that hasn't been met yet can only share the clues that are left.
    if best is some(offer) and offer.likeness > unexplored { break }
    unexplored -= found.weights[clue]

    for at in reverse 0..holders[clue].size {
      right = holders[clue][at]
      if @is_taken[right] {
        _ = holders[clue].swap_remove(at)
        continue
      }

      offer = Offer { left, right, likeness: found.likeness(left, right) }
      if (best.map(rival => offer.beats(rival)) else true) and is_allowed(offer) { best = offer }
      tried += 1
      if tried == max_candidates { return best }
    }
  }

  best
}

// Of two partners that are equally alike, the nearer is better.
fn Offer.beats(self, rival: Offer) -> Bool {
  if @likeness != rival.likeness { return @likeness > rival.likeness }
  (@left - @right).abs() < (rival.left - rival.right).abs()
}

fn Offer.shared_count(self, found: Clues) -> Int { found.shared_count(@left, @right) }

fn Pairing.pair_the_rest(edit self) {
  proved require @is_sound(@pairs.size, @is_taken.size)
  claim @is_sound(old @pairs.size, old @is_taken.size)
  claim @missing == 0

  left = @free_left()
  right = @free_right()
  for at in 0..min(left.size, right.size) { @join(left[at], right[at], :loose) }
}
