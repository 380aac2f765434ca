// Where items have ids, what is found under `[]` must be what comparing each item with itself
// finds, whatever else the items hold.

import random
import ./helpers { changed, sites, summarize, suspects }

// Fields that could be mistaken for what tells items apart. Each N is one drawn number.
const decoys: List<Text> = [
  "N",
  "<'id': N>",
  "<'id': N, 'name': 'wN', 'key': N>",
  "[<'sku': N>]",
  "[1N, 2N, 3N, 4N, 5N, 6N, 7N, 8N, 9N]",
]

// Ways to write four different ids. In some, no one part tells them apart.
const spellings: List<List<Text>> = [
  ["0", "1", "2", "3"],
  ["<'$oid': 'a'>", "<'$oid': 'b'>", "<'$oid': 'c'>", "<'$oid': 'd'>"],
  ["<'id': 0, 'of': 0>", "<'id': 0, 'of': 1>", "<'id': 1, 'of': 0>", "<'id': 1, 'of': 1>"],
  ["[0, 1]", "[1, 0]", "[0, 1, 1]", "[1, 1, 0]"],
  ["<'at': [0, 1]>", "<'at': [1, 0]>", "<'at': [0]>", "<'at': [0, 0]>"],
  ["[]", "<>", "[[]]", "''"],
]

fn item(id_key: Str, id: Str, cents: Int, fields: [Text], edit rng: random.Rng) -> Text {
  var text = "<'{id_key}': {id}, 'cents': {cents}"
  for at, field in fields {
    text.add(", 'f{at}': {field.replace("N", "{rng.below(4)}")}")
  }

  text + ">"
}

fn differences(old: Text, new: Text) -> List<Text> { sites(changed(old, new).report().suspects) }

fn expect_paired_by_id(
  old_ids: [Int],
  new_ids: [Int],
  written: [Text],
  cents: [Int],
  fields: [Text],
  edit rng: random.Rng,
) {
  // If each list has ids of its own, they may be made up, and then pairing is a guess. If each has
  // names of its own, an item may have been renamed.
  one_has_all = old_ids.all(id => new_ids.has(id)) or new_ids.all(id => old_ids.has(id))
  id_key = ["id", "_id", "uuid", "key", "sku", "name"][rng.below(if one_has_all { 6 } else { 5 })]
  old = Map.of(old_ids, id => (id, item(id_key, written[id], cents[id], fields, edit rng)))
  new = Map.of(new_ids, id => (id, item(id_key, written[id], cents[id], fields, edit rng)))

  var expected = Set<Text>()
  for id, was in old {
    if new.get(id) is some(now) { expected.extend(differences("[{was}]", "[{now}]")) }
  }

  found = differences("[{old.values().join(",")}]", "[{new.values().join(",")}]")
  on_items = Set.of(found.filter(site => site.starts_with("$[]")))
  expect expected.has_all(on_items)

  if one_has_all {
    expect on_items == expected and not found.any(site => site.starts_with("$[?]"))
  }
}

// Every list has item 0, since lists that share no id are paired by a guess.
fn draw_ids(edit rng: random.Rng) -> List<Int> {
  var ids = List.filled_by(4, id => Int(id)).filter(id => id == 0 or rng.chance(0.6))
  rng.shuffle(edit ids)
  ids
}

test "an item is compared with itself, whatever else it holds" (seed: Int) {
  var rng = random.new(seed)
  for count in [1, 2, 3, 20] {
    fields = List.filled_by(count, _ => copy decoys[rng.below(decoys.size)])
    for written in spellings {
      for cents in [[0, 1, 2, 3], [5, 5, 5, 5]] {
        expect_paired_by_id(
          draw_ids(edit rng),
          draw_ids(edit rng),
          written,
          cents,
          fields,
          edit rng,
        )
      }
    }
  }
}

test "an item's own id decides, even if it's an object or a list" {
  (a, b) = each(("<'$oid': 'a'>", "<'$oid': 'b'>"), ("['a']", "['b']"))
  summary = summarize(100, (_, server) => {
    (first, second) = if server is :second_old { ("w2", "w1") } else { ("w1", "w2") }
    cents = if server is :new { 99 } else { 100 }
    "[<'_id': {a}, 'cents': {cents}, 'worker': <'name': '{first}'>>,"
      + " <'_id': {b}, 'cents': 200, 'worker': <'name': '{second}'>>]"
  })

  expect suspects(summary) == ["$[].cents value always_agreed"]
  expect summary.report().suspects[0].score == 10.0
  expect sites(summary.report().noise) == ["$[].worker.name value"]
}

test "a list that's only shuffled isn't taken for another id" {
  expect differences("[<'sku': [1, 2]>, <'sku': [3]>]", "[<'sku': [2, 1]>, <'sku': [3]>]")
    == ["$[].sku order"]
}
