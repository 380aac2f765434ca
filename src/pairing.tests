import json { Sample }
import random
import ./value

fn items(text: Str) -> List<Value> {
  :list(list) = value.parse(text) else panic("not a list")
  list
}

// For each paired item on the left, its partner's position.
fn partners(left: Str, right: Str) -> List<Int> {
  pair_up(items(left), items(right)).map(pair => Int(pair.right))
}

test partners {
  "[1, 2, 3]", "[3, 1, 2]"               => [1, 2, 0]
  "[1, 1, 2]", "[2, 1, 1]"               => [1, 2, 0]
  "[1, 2, 3]", "[3, 9, 1]"               => [2, 1, 0]
  "[1, 2, 3]", "[3]"                     => [0]
  "[[1, 2], [2, 1]]", "[[2, 1], [1, 2]]" => [1, 0]
  "[[1, 2], [3, 4]]", "[[4, 3], [2, 1]]" => [1, 0]
}

test "each item of the shorter list has a partner of its own" (a: List<Sample>, b: List<Sample>) {
  pairs = pair_up(items(Sample.list(a).tree().json()), items(Sample.list(b).tree().json()))
  expect pairs.size == min(a.size, b.size)
  expect Set.of(pairs.map(pair => pair.left)).size == pairs.size
  expect Set.of(pairs.map(pair => pair.right)).size == pairs.size
}

test "items are paired despite fields that vary" {
  (left, right) = each(
    (`[{"n": 1, "at": 10}, {"n": 2, "at": 11}]`, `[{"n": 2, "at": 12}, {"n": 1, "at": 13}]`),
    (`[{"n": 1, "at": 10}, {"n": 2, "at": 11}]`, `[{"n": 2, "at": 10}, {"n": 1, "at": 13}]`),
    (
      `[{"rank": 1, "id": 7}, {"rank": 2, "id": 8}]`,
      `[{"rank": 1, "id": 8}, {"rank": 2, "id": 7}]`,
    ),
    (`[["a", 10], ["b", 11]]`, `[["b", 12], ["a", 13]]`),
  )

  expect partners(left, right) == [1, 0]
}

// Makes two shuffled lists of the same 400 things, and expects each to be paired with itself.
fn expect_reunited(seed: Int, describe: fn(Int, edit random.Rng) -> Text) {
  var rng = random.new(seed)
  var left = List.filled_by(400, at => Int(at)), right = List.filled_by(400, at => Int(at))
  rng.shuffle(edit left)
  rng.shuffle(edit right)
  left_items = left.map(thing => value.parse(describe(thing, edit rng)))
  right_items = right.map(thing => value.parse(describe(thing, edit rng)))
  expect pair_up(left_items, right_items).all(pair => left[pair.left] == right[pair.right])
}

test "one field is enough to pair items, among noisy ones" {
  expect_reunited(each(0..3), (thing, edit rng) => {
    "\{\"n\": {thing}, \"hot\": {rng.chance(0.5)}, \"ms\": {rng.below(300)}}"
  })
}

test "items that take two fields to tell apart are paired too" {
  spread = each(2, 50, 1_000_000_000)
  expect_reunited(each(0..3), (thing, edit rng) => {
    "\{\"row\": {thing / 20}, \"seat\": {thing % 20}, \"ms\": {rng.below(spread)}}"
  })
}

// Wherever two items in one position aren't paired, one of them has a partner that's as alike.
fn expect_parted_for_a_reason(pairs: [Pair], likeness: fn(Size, Size) -> F64) {
  of_left = Map.of(pairs, pair => (pair.left, likeness(pair.left, pair.right)))
  of_right = Map.of(pairs, pair => (pair.right, likeness(pair.left, pair.right)))
  for at in 0..pairs.size {
    expect max(of_left.get(at) else 0.0, of_right.get(at) else 0.0) >= likeness(at, at)
  }
}

fn record(fields: [Int]) -> Value {
  :object(
    Map.of_pairs(
      List.filled_by(
        fields.size,
        at => ("f{at.zero_pad(2)}", Value.scalar(:number, "{fields[at]}")),
      )
    )
  )
}

test "in any two lists, items in one position are only parted for one as alike" (seed: Int) {
  var rng = random.new(seed)
  for _ in 0..5 {
    spreads = List.filled_by(2 + rng.below(6), _ => 2 + rng.below(5))
    lists = List.filled_by(2, _ => {
      List.filled_by(rng.below(30), _ => record(spreads.map(spread => rng.below(spread))))
    })

    found = clues.gather(lists[0], lists[1])

    // The clues may have been added up in another order.
    expect_parted_for_a_reason(pair_up(lists[0], lists[1]), (left, right) => {
      (found.likeness(left, right) * 1e9).round()
    })
  }
}

test "rows that never move are only parted for one with as many equal fields" (seed: Int) {
  var rng = random.new(seed)
  size = [60, 3 * alike.max_candidates][rng.below(2)]
  (width, spread) = (12 + rng.below(10), 2 + rng.below(40))
  rows = Set.of(List.filled_by(size, _ => List.filled_by(width, _ => Int(rng.below(2))))).keys()
  sent = List.filled_by(2, _ => rows.map(row => row + [rng.below(spread)]))
  (left, right) = (sent[0].map(row => record(row)), sent[1].map(row => record(row)))

  // If one list's first item has a name, the rest of its items are one place earlier among the
  // nameless.
  has_name = rng.chance(0.5)
  nameless = List<Name?>.filled(rows.size, none)
  var names = copy nameless
  names[0] = Name.number("1")
  pairs = if has_name {
    pair_by_name(left, right, Names(names, nameless))
  } else {
    pair_up(left, right)
  }

  expect_parted_for_a_reason(pairs, (a, b) => {
    if has_name and a == 0 { return 0.0 }
    F64(List.filled_by(width + 1, at => Int(sent[0][a][at] == sent[1][b][at])).sum())
  })
}
