// Keeps track of which items of two lists have been paired, so that none is paired twice.

pub type Bond =
  | firm       // These are the same item, so their positions say whether the order changed.
  | loose      // Others would have paired as well, so their positions say nothing.
  | strangers  // These are different things, each of which only one list has.

pub data Pair { left: Size, right: Size, bond: Bond }

// The positions of some items of each list, in order.
pub data Positions { left: List<Size> = [], right: List<Size> = [] }

// Whether each item of the shorter list has a partner of its own in the longer.
pub spec fn is_complete(pairs: [Pair], left_size: Int, right_size: Int) -> Bool {
  pairs.size == min(left_size, right_size)
    and (every pair in pairs { pair.left < left_size and pair.right < right_size })
    and every i, a in pairs {
      every j, b in pairs { i == j or (a.left != b.left and a.right != b.right) }
    }
}

pub type Pairing {
  pub readonly pairs: List<Pair?>,    // For each item on the left.
  pub readonly is_taken: List<Bool>,  // For each item on the right.
  pub readonly missing: Int,          // How many more pairs there will be.
}

pub spec fn Pairing.is_sound(self, left_size: Int, right_size: Int) -> Bool {
  @pairs.size == left_size
    and @is_taken.size == right_size
    and (every at, slot in @pairs {
      if slot is some(pair) {
        pair.left == at and pair.right < right_size and @is_taken[pair.right]
      }
    })
    and (every i, a in @pairs {
      every j, b in @pairs {
        if i != j and a is some(x) and b is some(y) { x.right != y.right }
      }
    })
    and @pairs.count(slot => slot is not none) == min(left_size, right_size) - @missing
    and @is_taken.count(is_taken => is_taken) == min(left_size, right_size) - @missing
}

pub fn Pairing.new(left_size: Size, right_size: Size) -> Pairing {
  claim result.is_sound(left_size, right_size)

  Pairing {
    pairs: List.filled(left_size, none),
    is_taken: List.filled(right_size, false),
    missing: min(left_size, right_size),
  }
}

pub fn Pairing.join(edit self, left: Size, right: Size, bond: Bond) {
  require @pairs[left] is none and not @is_taken[right]
  proved require @is_sound(@pairs.size, @is_taken.size)
  claim @is_sound(old @pairs.size, old @is_taken.size)
  claim @missing == old @missing - 1

  @pairs[left] = Pair { left, right, bond }
  @is_taken[right] = true
  @missing -= 1
}

pub fn Pairing.finish(self) -> List<Pair> {
  proved require @is_sound(@pairs.size, @is_taken.size) and @missing <= 0
  claim is_complete(result, @pairs.size, @is_taken.size)

  var made = List<Pair>()
  for at, slot in @pairs {
    invariant made.size == @pairs[..at].count(each => each is not none)
    invariant every pair in made { pair.left < at and @pairs[pair.left] == pair }

    if slot is some(pair) { made.push(pair) }
  }

  made
}

pub fn Pairing.free_left(self) -> List<Size> {
  claim result.size == @pairs.size - @pairs.count(slot => slot is not none)

  var free = List<Size>()
  for at, pair in @pairs {
    if pair is none { free.push(at) }
  }

  free
}

pub fn Pairing.free_right(self) -> List<Size> {
  claim result.size == @is_taken.size - @is_taken.count(is_taken => is_taken)

  var free = List<Size>()
  for at, is_taken in @is_taken {
    if not is_taken { free.push(at) }
  }

  free
}

pub fn Pairing.are_free(self, left: Size, right: Size) -> Bool {
  @pairs[left] is none and not @is_taken[right]
}

// Pairs the free items that have the same hash, first with first.
pub fn Pairing.pair_equal(edit self, left_hash: fn(Size) -> u64, right_hash: fn(Size) -> u64) {
  proved require @is_sound(@pairs.size, @is_taken.size)
  claim @is_sound(old @pairs.size, old @is_taken.size)

  if @missing == 0 { return }

  var groups = Map<u64, Positions>()
  groups.reserve(@missing)
  for at in @free_left() {
    groups.get_or_insert(left_hash(at), Positions {}).left.push(at)
  }

  for at in @free_right() {
    if edit groups.get(right_hash(at)) is some(group) { group.right.push(at) }
  }

  for _, group in groups {
    // If one side has more copies, there's no telling which of them is the extra one.
    bond: Bond = if group.left.size == group.right.size { :firm } else { :loose }
    for at in 0..min(group.left.size, group.right.size) {
      @join(group.left[at], group.right[at], bond)
    }
  }
}

// Pairs the free items in order.
pub fn Pairing.pair_the_rest(edit self) {
  proved require @is_sound(@pairs.size, @is_taken.size)
  claim @is_sound(old @pairs.size, old @is_taken.size)
  claim @missing == 0

  left = @free_left()
  right = @free_right()
  for at in 0..min(left.size, right.size) { @join(left[at], right[at], :loose) }
}
