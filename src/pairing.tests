import json { Sample }
import random
import ./value

fn items(text: Str) -> List<Value> {
  :list(list) = value.parse(text) else panic("not a list")
  list
}

// For each paired item on the left, its partner's position.
fn partners(left: Str, right: Str) -> List<Int> {
  pair_up(items(left), items(right)).map(pair => Int(pair.right))
}

test partners {
  "[1, 2, 3]", "[3, 1, 2]"               => [1, 2, 0]
  "[1, 1, 2]", "[2, 1, 1]"               => [1, 2, 0]
  "[1, 2, 3]", "[3, 9, 1]"               => [2, 1, 0]
  "[1, 2, 3]", "[3]"                     => [0]
  "[[1, 2], [2, 1]]", "[[2, 1], [1, 2]]" => [1, 0]
  "[[1, 2], [3, 4]]", "[[4, 3], [2, 1]]" => [1, 0]
}

test "each item of the shorter list has a partner of its own" (a: List<Sample>, b: List<Sample>) {
  pairs = pair_up(items(Sample.list(a).tree().json()), items(Sample.list(b).tree().json()))
  expect pairs.size == min(a.size, b.size)
  expect Set.of(pairs.map(pair => pair.left)).size == pairs.size
  expect Set.of(pairs.map(pair => pair.right)).size == pairs.size
}

test "items are paired despite fields that vary" {
  (left, right) = each(
    (`[{"n": 1, "at": 10}, {"n": 2, "at": 11}]`, `[{"n": 2, "at": 12}, {"n": 1, "at": 13}]`),
    (`[{"n": 1, "at": 10}, {"n": 2, "at": 11}]`, `[{"n": 2, "at": 10}, {"n": 1, "at": 13}]`),
    (
      `[{"rank": 1, "id": 7}, {"rank": 2, "id": 8}]`,
      `[{"rank": 1, "id": 8}, {"rank": 2, "id": 7}]`,
    ),
    (`[["a", 10], ["b", 11]]`, `[["b", 12], ["a", 13]]`),
  )

  expect partners(left, right) == [1, 0]
}

// Makes two shuffled lists of the same 400 things, and expects each to be paired with itself.
fn expect_reunited(seed: Int, describe: fn(Int, edit random.Rng) -> Text) {
  var rng = random.new(seed)
  var left = List.filled_by(400, at => Int(at)), right = List.filled_by(400, at => Int(at))
  rng.shuffle(edit left)
  rng.shuffle(edit right)
  left_items = left.map(thing => value.parse(describe(thing, edit rng)))
  right_items = right.map(thing => value.parse(describe(thing, edit rng)))
  expect pair_up(left_items, right_items).all(pair => left[pair.left] == right[pair.right])
}

test "one field is enough to pair items, among noisy ones" {
  expect_reunited(each(0..3), (thing, edit rng) => {
    "\{\"n\": {thing}, \"hot\": {rng.chance(0.5)}, \"ms\": {rng.below(300)}}"
  })
}

test "items that take two fields to tell apart are paired too" {
  spread = each(2, 50, 1_000_000_000)
  expect_reunited(each(0..3), (thing, edit rng) => {
    "\{\"row\": {thing / 20}, \"seat\": {thing % 20}, \"ms\": {rng.below(spread)}}"
  })
}
