import json { Sample }
import random

fn differences(left: Str, right: Str) -> Map<Site, Difference> {
  var visited = Visited()
  compare(value.parse(left), value.parse(right), "$", edit visited)
}

fn sites(left: Str, right: Str) -> Text {
  differences(left, right).map((site, _) => "{site.path} {site.aspect.name}").sorted().join(", ")
}

test sites {
  `{"a": 1, "b": 2}`, `{"b": 2.0, "a": 1}`   => ""
  `{"a": {"b": 1}}`, `{"a": {"b": 2}}`       => "$.a.b value"
  `{"a": {"b": 1}}`, `{"a": null}`           => "$.a json_type"
  `{"a": null, "b": 1}`, `{"b": 1, "c": []}` => "$.? json_type, $.a presence, $.c presence"
  `{"a": {"b": 1}}`, `{"a.b": 1}`            => "$.? json_type, $.a presence, $.a%2Eb presence"
  `{"a": 1}`, `{"b": 1, "c": 2}`             => "$ key_count, $.a presence, $.b presence, $.c presence"
  "[]", "Bad gateway"                        => "$ json_type"
  "Not found", "Bad gateway"                 => "$ value"
  "[1, 2, 3]", "[3, 1, 2]"                   => "$ order"
  "[1, 2, 3]", "[2, 3]"                      => "$ length"
  "[1, 2, 1]", "[2, 1]"                      => "$ length"
  "[1, 2, 3]", "[2, 2, 3]"                   => "$[] value"
  "[1, 2, 3]", "[3, 9, 1]"                   => "$ order, $[] value"
  "[1, 2, 3]", "[2, 3, 4]"                   => "$[] value"
  "[1, 1, 2]", "[2, 2, 1]"                   => "$[] value"
  "[[1, 2], [3, 4]]", "[[1, 2], [4, 3]]"     => "$[] order"
  "[[1,2], 3, [1,2]]", "[[2,1], 3, [1,2]]"   => "$[] order"
}

test "an item that changed is told from one that was replaced" {
  left = `[{"id": 1, "cents": 5}, {"id": 2, "cents": 6}]`
  expect sites(left, `[{"id": 2, "cents": 7}, {"id": 1, "cents": 5}]`) == "$ order, $[].cents value"
  expect sites(left, `[{"id": 3, "cents": 6}, {"id": 1, "cents": 5}]`) == "$[?].id value"
}

test "ids that are made up for each reply don't make items strangers" {
  left = `[{"id": 1, "cents": 5}, {"id": 2, "cents": 6}]`
  expect sites(left, `[{"id": 3, "cents": 5}, {"id": 4, "cents": 6}]`) == "$[].id value"
}

test "a difference is counted, and its first case is quoted" {
  found = differences("[1, 2, 3, 4, 5, 6]", "[2, 1, 7, 8]")
  at = Site { path: "$", aspect: :length }
  expect found[at] == Difference { amount: 2, left: "6 items", right: "4 items" }
  expect found[Site { ..at, aspect: :order }].right == "2 before 1"
  expect found[Site { path: "$[]", aspect: :value }]
    == Difference { amount: 2, left: "3", right: "7" }
}

fn directions(left: Str, right: Str) -> Text {
  found = differences(left, right).values()
  Direction.all
    .filter(each => found.any(difference => difference.toward(each) is not none))
    .map(each => each.name)
    .join(", ")
}

test directions {
  `{"a": 0}`, `{}`      => "blank"
  `{}`, `{"a": null}`   => "filled"
  "0", "null"           => "blank"
  "null", "Bad gateway" => "filled"
  "7", "-0.0e3"         => "blank"
  `""`, `"0"`           => "filled"
  "true", "false"       => "blank"
  "[0]", "[]"           => "blank"
  "7", "1e-999"         => ""
  "7", `""`             => ""
  "7", "[]"             => ""
  "[1, 1]", "[1]"       => ""
  "[0, 1]", "[1, 0]"    => ""
  "Bad gateway", ""     => ""
}

test "the first blank on each side is quoted, even after another difference" {
  found = differences(
    `[{"id": 1, "n": 1}, {"id": 2, "n": 3}, {"id": 3, "n": 0}, {"id": 4, "n": 5}]`,
    `[{"id": 1, "n": 2}, {"id": 2, "n": 0}, {"id": 3, "n": 4}, {"id": 4, "n": 0}]`,
  )

  expect found.values()
    == [Difference { amount: 4, left: "1", right: "2", blank: ("3", "0"), filled: ("0", "4") }]
}

// Makes a small reply out of few parts, so that two of them have much in common.
fn small_reply(edit rng: random.Rng, levels: Int) -> Sample {
  if levels == 0 or rng.chance(0.2) { return :int(rng.below(2)) }
  if rng.chance(0.6) {
    return :list(List.filled_by(rng.below(4), _ => small_reply(edit rng, levels - 1)))
  }

  :object(
    ["a", "b"].filter(_ => rng.chance(0.7)).map(key => (key, small_reply(edit rng, levels - 1)))
  )
}

fn shuffle_lists(edit reply: Sample, edit rng: random.Rng) {
  if edit reply is :list(items) {
    rng.shuffle(edit items)
    for edit item in items { shuffle_lists(edit item, edit rng) }
  } else if edit reply is :object(members) {
    for edit member in members { shuffle_lists(edit member.1, edit rng) }
  }
}

fn expect_difference_unless_equal(a: Sample, b: Sample) -> Map<Site, Difference> {
  (left, right) = (a.tree().json(), b.tree().json())
  found = differences(left, right)
  expect found.is_empty() == (json.normalize(left) == json.normalize(right))
  found
}

test "replies differ somewhere unless they are equal" (a: Sample, b: Sample, seed: Int) {
  _ = expect_difference_unless_equal(a, b)
  var rng = random.new(seed)
  for levels in 1..=3 {
    _ = expect_difference_unless_equal(small_reply(edit rng, levels), small_reply(edit rng, levels))
  }
}

test "shuffling lists changes their order, and nothing else" (seed: Int) {
  var rng = random.new(seed)
  reply = small_reply(edit rng, 4)
  var shuffled = copy reply
  shuffle_lists(edit shuffled, edit rng)
  expect expect_difference_unless_equal(reply, shuffled).all((site, _) => site.aspect is :order)
}

test "it makes no difference which reply comes first, or how its keys are ordered" (seed: Int) {
  var rng = random.new(seed)
  for _ in 0..20 {
    a = Sample.list(List.filled_by(4, _ => small_reply(edit rng, 2)))
    b = Sample.list(List.filled_by(4, _ => small_reply(edit rng, 2)))
    found = amounts(a, b)
    expect amounts(b, a) == found and amounts(with_keys_reversed(a), b) == found
  }
}

fn amounts(a: Sample, b: Sample) -> Map<Site, Int> {
  found = differences(a.tree().json(), b.tree().json())
  Map.of_pairs(found.map((site, difference) => (site, difference.amount)))
}

fn with_keys_reversed(reply: Sample) -> Sample {
  match reply {
    :list(items) => :list(items.map(with_keys_reversed))
    :object(members) =>
      :object(members.reversed().map(((key, each)) => (key, with_keys_reversed(each))))
    else => reply
  }
}

test "the two sides of a difference are never quoted alike, however late they part" {
  // Each reply has a run of the filler in place of ~, and in place of @ and #, the two endings.
  (shape, filler, one, other) = each(
    (`"~@"`, "x", "a", ""),
    (`"~@"`, "é", "é", "è"),
    (`"~@"`, "\u{1f600}", "a", "b"),
    (`"~@"`, `\u0001`, `\u0002`, `\u0003`),
    (`"~@"`, "x", `\ud83d`, "\u{1f600}"),
    ("1~@", "0", "1", "2"),
    ("<p>~@", "x", "a", "b"),
    ("<p>~@", "\n", "^", "|"),
    (`[{"a": "~", "id": @}, {"a": "~", "id": #}]`, "x", "1", "2"),
    (`["~@", "~#"]`, "x", "a", "b"),
    ("[[~@], [~#]]", "0,", "1", "2"),
  )

  for size in 0..80 {
    long = shape.replace("~", filler.repeat(size))
    var visited = Visited()
    found = compare(
      with_stray_bytes(long.replace("@", one).replace("#", other)),
      with_stray_bytes(long.replace("@", other).replace("#", one)),
      "$",
      edit visited,
    )

    [difference] = found.values() else panic("not one difference")
    expect difference.left != difference.right
    expect max(difference.left.size, difference.right.size) < 140
  }
}

// Reads the reply with bytes that aren't UTF-8 in place of ^ and |.
fn with_stray_bytes(reply: Str) -> Value {
  value.parse(reply.bytes.map(byte => if byte is '^' | '|' { byte | 0x80 } else { byte }))
}

test "changing items where they stand isn't a change in order, even if some repeat" (seed: Int) {
  var rng = random.new(seed)
  for _ in 0..20 {
    // No two kinds of item share a value, and a changed item is never like an unchanged one.
    kinds = List.filled_by(rng.below(7), _ => "{1 + rng.below(3)}")
    usual = `{"kind": K, "a": K, "b": K}`
    changed: List<Text> = [
      `{"kind": K, "a": -K, "b": K}`,
      `{"kind": K, "a": -K, "b": -K}`,
      `{"kind": K, "a": K, "b": K, "c": K}`,
      `{"kind": K, "a": K}`,
    ]

    before = kinds.map(kind => usual.replace("K", kind))
    after = kinds.map(kind => (changed.get(rng.below(8)) else usual).replace("K", kind))
    expect not sites("[{before.join(",")}]", "[{after.join(",")}]").contains("order")
  }
}
