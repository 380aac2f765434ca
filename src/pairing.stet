// Decides which item of one list to compare with which item of another, whatever their order.

import ./value { Value }

pub type Bond =
  | firm   // These are the same item, so their positions say whether the order changed.
  | loose  // Others would have paired as well, so their positions say nothing.

pub data Pair { left: Size, right: Size, bond: Bond }

// Pairs each item of the shorter list with a different item of the longer. The pairs are in the
// order of `left`.
pub fn pair_up(left: [Value], right: [Value]) -> List<Pair> {
  if left.size == 1 and right.size == 1 { return [Pair { left: 0, right: 0, bond: :firm }] }

  var pairing = Pairing.new(left.size, right.size)
  for ignores_order in [false, true] {
    pairing.pair_equal(at => left[at].digest(ignores_order), at => right[at].digest(ignores_order))
  }

  pairing.pair_the_rest()
  pairing.pairs.filter_map(pair => pair)
}

type Pairing {
  pairs: List<Pair?>,    // For each item on the left.
  is_taken: List<Bool>,  // For each item on the right.
  missing: Int,
}

fn Pairing.new(left_size: Size, right_size: Size) -> Pairing {
  Pairing {
    pairs: List.filled(left_size, none),
    is_taken: List.filled(right_size, false),
    missing: min(left_size, right_size),
  }
}

fn Pairing.join(edit self, left: Size, right: Size, bond: Bond) {
  @pairs[left] = Pair { left, right, bond }
  @is_taken[right] = true
  @missing -= 1
}

fn Pairing.free_left(self) -> List<Size> {
  var free = List<Size>()
  for at, pair in @pairs {
    if pair is none { free.push(at) }
  }

  free
}

fn Pairing.free_right(self) -> List<Size> {
  var free = List<Size>()
  for at, is_taken in @is_taken {
    if not is_taken { free.push(at) }
  }

  free
}

type Group { left: List<Size> = [], right: List<Size> = [] }

// Pairs the free items that have the same hash, first with first.
fn Pairing.pair_equal(edit self, left_hash: fn(Size) -> u64, right_hash: fn(Size) -> u64) {
  if @missing == 0 { return }

  var groups = Map<u64, Group>()
  for at in @free_left() { groups.get_or_insert(left_hash(at), Group {}).left.push(at) }
  for at in @free_right() {
    if edit groups.get(right_hash(at)) is some(group) { group.right.push(at) }
  }

  for _, group in groups {
    // If one side has more copies, there's no telling which of them is the extra one.
    bond: Bond = if group.left.size == group.right.size { :firm } else { :loose }
    for at in 0..min(group.left.size, group.right.size) {
      @join(group.left[at], group.right[at], bond)
    }
  }
}

fn Pairing.pair_the_rest(edit self) {
  left = @free_left()
  right = @free_right()
  for at in 0..min(left.size, right.size) { @join(left[at], right[at], :loose) }
}
