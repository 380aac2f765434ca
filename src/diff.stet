// Finds every way in which two replies differ.

import ./excerpt
import ./identity { Identity }
import ./pairing { Names }
import ./pairs { Pair, is_complete }
import ./path { Step }
import ./value { Value }

// The ways in which a path can differ. Each has its own background, so noise in one never excuses a
// difference in another.
pub type Aspect =
  | presence   // Only one reply has the key, or one has more items with the name.
  | json_type  // Such as a string in one reply, and null in the other.
  | value
  | length     // Of a list.
  | order      // Of a list.
  | key_count  // Of an object. It's only reported where keys change, since presence says the rest.

pub data Site { path: Text, aspect: Aspect }

// Whether a reply has a blank where another doesn't, or the reverse. By aspect, a blank is a
// missing key or name, null, a value that is zero, "" or false, or an empty list.
pub table Direction | opposite: Direction {
  blank             | :filled
  filled            | :blank
}

pub type Quotes = (Text, Text)  // From the left reply and the right.

pub data Difference {
  amount: Size,  // How many values differ here. For a length, by how many items.
  left: Text,    // These two quote the first of them.
  right: Text,

  // These quote the first that is blank only on the right, and the first that is filled only there.
  blank: Quotes? = none,
  filled: Quotes? = none,
} where amount > 0 or (blank is none and filled is none)

pub fn Difference.toward(self, direction: Direction) -> read Quotes? {
  if direction is :blank { @blank } else { @filled }
}

pub data Visit {
  is_in_both_old_copies: Bool = false,  // So they were compared on what it holds.
  is_object: Bool = false,              // It held objects with keys to compare.
}

// The paths that have been looked at.
pub type Visited = Map<Text, Visit>

// Whether two values are equal once their lists, at every level, are put in some other order.
pub spec fn same_contents(left: Value, right: Value) -> Bool {
  if left is :object(a) and right is :object(b) {
    return (every key, _ in b { a.has(key) })
      and every key, field in a { b.get(key) is some(other) and same_contents(field, other) }
  }

  if left is :list(a) and right is :list(b) {
    return a.size == b.size and any pairs: List<Pair> {
      is_complete(pairs, a.size, b.size)
        and every pair in pairs { same_contents(a[pair.left], b[pair.right]) }
    }
  }

  left == right
}

// `key_count` isn't one of these, since the report may leave it out.
pub spec fn is_of_contents(aspect: Aspect) -> Bool {
  aspect is :presence | :json_type | :value | :length
}

pub spec fn contents_agree(found: Map<Site, Difference>) -> Bool {
  every site, difference in found { not is_of_contents(site.aspect) or difference.amount == 0 }
}

// Compares two replies whose path is `root`, and adds each path that it looks at to `visited`.
pub fn compare(
  left: Value,
  right: Value,
  root: Str,
  edit visited: Visited,
  identities: [Identity] = [],
  are_old_copies: Bool = false,
) -> Map<Site, Difference> {
  // However lists are ordered, and however their items are paired, a change in contents is found.
  claim if contents_agree(result) { same_contents(left, right) }

  var walk = Walk {
    identities,
    are_old_copies,
    here: root,
    visited: replace(edit visited, Map()),
    found: Map(),
  }

  walk.compare(left, right)
  visited = take walk.visited
  take walk.found
}

type Walk {
  identities: [Identity],
  are_old_copies: Bool,
  here: Text,
  visited: Visited,
  found: Map<Site, Difference>,
}

// allow(may-not-terminate): each call is on a part of the last one's values, within `max_levels`.
fn Walk.compare(edit self, left: Value, right: Value) {
  claim if contents_agree(@found) { contents_agree(old @found) and same_contents(left, right) }

  edit visit = @visited.get_or_insert(@here, Visit {})
  if @are_old_copies { visit.is_in_both_old_copies = true }

  match (left, right) {
    (:object(a), :object(b)) => @compare_objects(a, b)
    (:list(a), :list(b)) => @compare_lists(a, b)
    else => if left != right {
      aspect: Aspect = if left.type_of() == right.type_of() { :value } else { :json_type }
      direction = direction_of(is_blank(left, aspect), is_blank(right, aspect))
      @note(aspect, 1, direction, () => excerpt.of_pair(left, right))
    }
  }
}

fn is_blank(value: Value, aspect: Aspect) -> Bool {
  if aspect is :json_type { return value.type_of() is :null }
  value is :scalar(:number, "0") | :scalar(:string, "") | :scalar(:bool, "false")
}

table direction_of(is_left_blank: Bool, is_right_blank: Bool) -> Direction? {
  false | true  => :blank
  true  | false => :filled
  _     | _     => none
}

fn Walk.compare_under(edit self, step: Step, left: Value, right: Value) {
  claim if contents_agree(@found) { contents_agree(old @found) and same_contents(left, right) }

  size = @here.size
  path.add_step(edit @here, step)
  @compare(left, right)
  @here.truncate(size)
}

fn Walk.compare_objects(edit self, left: Map<Text, Value>, right: Map<Text, Value>) {
  claim if contents_agree(@found) {
    contents_agree(old @found) and same_contents(:object(left), :object(right))
  }

  if left.size + right.size > 0 { @visited[@here].is_object = true }

  size = @here.size
  for key, field in left {
    invariant if contents_agree(@found) {
      contents_agree(old @found) and every done, value in left {
        _rest.has(done) or (right.get(done) is some(other) and same_contents(value, other))
      }
    }

    path.add_key(edit @here, key)
    if right.get(key) is some(other) {
      @compare(field, other)
    } else {
      @note(:presence, 1, :blank, () => (excerpt.of(field), absent))
    }

    @here.truncate(size)
  }

  spec so_far = @found
  for key, field in right {
    invariant if contents_agree(@found) {
      contents_agree(so_far) and every done, _ in right { _rest.has(done) or left.has(done) }
    }

    if left.has(key) { continue }
    path.add_key(edit @here, key)
    @note(:presence, 1, :filled, () => (absent, excerpt.of(field)))
    @here.truncate(size)
  }

  @compare_unmatched_keys(left, right)
}

// If each copy makes up its own keys, their presence is always noisy. What can still be checked is
// how many there are and what they hold. The report ignores these unless the keys prove to change.
fn Walk.compare_unmatched_keys(edit self, left: Map<Text, Value>, right: Map<Text, Value>) {
  claim if contents_agree(@found) { contents_agree(old @found) }

  if left.size != right.size {
    @note(:key_count, (left.size - right.size).abs(), none, () => {
      (left.size.with_noun("key", "keys"), right.size.with_noun("key", "keys"))
    })
  }

  only_left = unmatched_values(left, right)
  if only_left.is_empty() { return }
  only_right = unmatched_values(right, left)
  for pair in pairing.pair_up(only_left, only_right) {
    @compare_under(:unmatched_key, only_left[pair.left], only_right[pair.right])
  }
}

fn unmatched_values(object: Map<Text, Value>, other: Map<Text, Value>) -> List<Value> {
  object.filter_map((key, field) => if other.has(key) { none } else { field })
}

const absent: Text = "absent"

fn Walk.compare_lists(edit self, left: List<Value>, right: List<Value>) {
  claim if contents_agree(@found) {
    contents_agree(old @found) and same_contents(:list(left), :list(right))
  }

  if left.size != right.size {
    direction = direction_of(left.is_empty(), right.is_empty())
    @note(:length, (left.size - right.size).abs(), direction, () => {
      (left.size.with_noun("item", "items"), right.size.with_noun("item", "items"))
    })
  }

  names = @names_in(left, right)
  if names is some(known) { @compare_names(left, right, known) }

  pairs = match names {
    some(known) => pairing.pair_by_name(left, right, known)
    none => pairing.pair_up(left, right)
  }

  if first_crossing(pairs) is some((earlier, later)) {
    @note(:order, 1, none, () => {
      (a, b) = excerpt.of_pair(left[earlier.left], left[later.left])
      ("{a} before {b}", "{b} before {a}")
    })
  }

  for at, pair in pairs {
    invariant if contents_agree(@found) {
      contents_agree(old @found)
        and left.size == right.size
        and every done in pairs[..at] { same_contents(left[done.left], right[done.right]) }
    }

    @compare_under(step_to(pair, names), left[pair.left], right[pair.right])
  }
}

fn step_to(pair: Pair, names: Names?) -> Step {
  // Strangers differ in most fields. On the items' own path, that would make all of them noisy.
  if pair.bond is :strangers { return :unmatched_item }
  if names is some(known) and known.of_left[pair.left] is some(name) { :named(name) } else { :item }
}

// Returns none unless some item of the two lists here has a name.
fn Walk.names_in(self, left: [Value], right: [Value]) -> Names? {
  deciding = @identities[try identity.find_deciding(@identities, @here)]
  names = Names(left.map(item => deciding.name_of(item)), right.map(item => deciding.name_of(item)))
  if names.groups.any((name, _) => name is not none) { names } else { none }
}

// Notes each name that one list has more often than the other.
fn Walk.compare_names(edit self, left: [Value], right: [Value], names: Names) {
  claim if contents_agree(@found) { contents_agree(old @found) }

  size = @here.size
  for shared_name, group in names.groups {
    name = shared_name else continue
    (on_left, on_right) = (group.left.size, group.right.size)
    if on_left == on_right { continue }

    path.add_step(edit @here, :named(name))
    @note(:presence, (on_left - on_right).abs(), direction_of(on_left == 0, on_right == 0), () => {
      if on_right == 0 { return (excerpt.of(left[group.left[0]]), absent) }
      if on_left == 0 { return (absent, excerpt.of(right[group.right[0]])) }
      (on_left.with_noun("item", "items"), on_right.with_noun("item", "items"))
    })

    @here.truncate(size)
  }
}

// Finds two items that come in one order on the left, and in the other on the right.
fn first_crossing(pairs: [Pair]) -> (Pair, Pair)? {
  firm = pairs.filter(pair => pair.bond is :firm)
  for at in 1..firm.size {
    if firm[at - 1].right > firm[at].right { return (firm[at - 1], firm[at]) }
  }

  none
}

fn Walk.note(
  edit self,
  aspect: Aspect,
  amount: Size,
  direction: Direction?,
  quote: fn() -> Quotes,
) {
  claim if contents_agree(@found) {
    contents_agree(old @found) and (amount == 0 or not is_of_contents(aspect))
  }

  _ = @visited.get_or_insert(@here, Visit {})
  edit difference = @found.get_or_insert_by(Site { path: @here, aspect }, () => {
    (left, right) = quote()
    Difference { amount: 0, left, right }
  })

  difference.amount += amount
  if direction == :blank and difference.blank is none { difference.blank = quote() }
  if direction == :filled and difference.filled is none { difference.filled = quote() }
}
