import json { Sample }
import ./value

fn items(text: Str) -> List<Value> {
  :list(list) = value.parse(text) else panic("not a list")
  list
}

// For each paired item on the left, its partner's position.
fn partners(left: Str, right: Str) -> List<Int> {
  pair_up(items(left), items(right)).map(pair => Int(pair.right))
}

test partners {
  "[1, 2, 3]", "[3, 1, 2]"               => [1, 2, 0]
  "[1, 1, 2]", "[2, 1, 1]"               => [1, 2, 0]
  "[1, 2, 3]", "[3, 9, 1]"               => [2, 1, 0]
  "[1, 2, 3]", "[3]"                     => [0]
  "[[1, 2], [2, 1]]", "[[2, 1], [1, 2]]" => [1, 0]
  "[[1, 2], [3, 4]]", "[[4, 3], [2, 1]]" => [1, 0]
}

test "each item of the shorter list has a partner of its own" (a: List<Sample>, b: List<Sample>) {
  pairs = pair_up(items(Sample.list(a).tree().json()), items(Sample.list(b).tree().json()))
  expect pairs.size == min(a.size, b.size)
  expect Set.of(pairs.map(pair => pair.left)).size == pairs.size
  expect Set.of(pairs.map(pair => pair.right)).size == pairs.size
}
