// How a list's items are paired when no identity is given.

import random
import ./helpers { changed, shuffled, sites, summarize, suspects }

test "a shuffled list with noisy items is still checked for its contents" {
  var rng = random.new(each(0..5))
  summary = summarize(50, (request, server) => {
    items = List.filled_by(6, n => {
      cents = if server is :new and request == 20 and n == 3 { 0 } else { n % 3 + 1 }
      "<'n': {n}, 'cents': {cents}, 'ms': {rng.below(40)}>"
    })

    shuffled(items, edit rng)
  })

  expect suspects(summary) == ["$[].cents value always_agreed"]
}

test "an item that is lost or doubled in a shuffled list is found" {
  (changed, expected) = each(("1,2", "$ length"), ("1,2,2", "$[] value"))
  var rng = random.new(1)
  summary = summarize(30, (request, server) => {
    items = if server is :new and request == 7 { changed } else { "1,2,3" }
    shuffled(items.split(',').map(item => "{item}"), edit rng)
  })

  expect sites(summary.report().suspects) == [expected]
}

test "fields that match by chance don't outvote an item's id" {
  size = each(2, 3)
  var rng = random.new(1)
  report = summarize(500, (_, _) => {
    items = List.filled_by(
      size,
      id => "<'id': {id}, 'f': {rng.below(2)}, 'g': {rng.below(3)}, 'h': {rng.below(5)}>",
    )
    shuffled(items, edit rng)
  }).report()

  expect report.suspects.is_empty()
  expect sites(report.noise) == ["$ order", "$[].f value", "$[].g value", "$[].h value"]
}

test "a list whose members vary is still checked on the items that stay" {
  var rng = random.new(each(0..3))
  summary = summarize(100, (request, server) => {
    items = [1, 2, 3, 10 + rng.below(5)].map(id => {
      "<'id': {id}, 'cents': {if server is :new and request == 7 and id == 2 { 0 } else { id }}>"
    })

    shuffled(items, edit rng)
  })

  expect suspects(summary) == ["$[].cents value always_agreed"]
}

test "a list whose members mostly vary is still checked on the items that stay" {
  summary = summarize(20, (request, server) => {
    // In one request, the item that stays is closed, and a newcomer is open in its place.
    open = if server is :new and request == 7 { 1 } else { 0 }
    items = List.filled_by(4, at => {
      is_open = at == open or (at == 3 and request == 0 and server is :first_old)
      "<'id': {if at == 0 { 0 } else { 10 * Int(server) + at }}, 'open': {is_open}>"
    })

    "[{items.join(",")}]"
  })

  expect sites(summary.report().suspects) == ["$[].open value"]
}

test "a noisy part of an item doesn't outvote its id" {
  var rng = random.new(1)
  summary = summarize(20, (request, server) => {
    items = List.filled_by(3, id => {
      cents = 100 * id + Int(server is :new and request == 7 and id == 1)
      worker = (id + Int(server)) % 3
      "<'id': {id}, 'cents': {cents}, 'worker': <'id': {worker}, 'name': 'w{worker}'>>"
    })

    shuffled(items, edit rng)
  })

  expect suspects(summary) == ["$[].cents value always_agreed"]
}

test "two items aren't the same one just because a part of them is" {
  var rng = random.new(1)
  summary = summarize(20, (request, server) => {
    items = [1, 2, 3 + Int(server)].map(id => {
      cents = 100 * id + Int(server is :new and request == 7 and id == 1)
      "<'id': {id}, 'cents': {cents}, 'category': <'id': {min(id, 3)}>>"
    })

    shuffled(items, edit rng)
  })

  expect suspects(summary) == ["$[].cents value always_agreed"]
}

test "noise in one of two equal items doesn't excuse a change in order" {
  summary = summarize(2, (request, server) => {
    (tea, bun) = ("<'item': 'tea'>", "<'item': 'bun'>")
    if request == 1 {
      return if server is :new { "[{bun}, {tea}]" } else { "[{tea}, {bun}]" }
    }

    "[{if server is :first_old { "<'item': 'tea', 'hit': true>" } else { tea }}, {bun}, {tea}]"
  })

  expect suspects(summary) == ["$ order always_agreed"]
}

// Fields that could be mistaken for what tells items apart. Each N is one drawn number.
const decoys: List<Text> = [
  "N",
  "<'id': N>",
  "<'id': N, 'name': 'wN', 'key': N>",
  "[<'sku': N>]",
  "[1N, 2N, 3N, 4N, 5N, 6N, 7N, 8N, 9N]",
]

// Ways to write four different ids. In some, no one part tells them apart.
const spellings: List<List<Text>> = [
  ["0", "1", "2", "3"],
  ["<'$oid': 'a'>", "<'$oid': 'b'>", "<'$oid': 'c'>", "<'$oid': 'd'>"],
  ["<'id': 0, 'of': 0>", "<'id': 0, 'of': 1>", "<'id': 1, 'of': 0>", "<'id': 1, 'of': 1>"],
  ["[0, 1]", "[1, 0]", "[0, 1, 1]", "[1, 1, 0]"],
  ["<'at': [0, 1]>", "<'at': [1, 0]>", "<'at': [0]>", "<'at': [0, 0]>"],
  ["[]", "<>", "[[]]", "''"],
]

fn item(id_key: Str, id: Str, cents: Int, fields: [Text], edit rng: random.Rng) -> Text {
  var text = "<'{id_key}': {id}, 'cents': {cents}"
  for at, field in fields {
    text.add(", 'f{at}': {field.replace("N", "{rng.below(4)}")}")
  }

  text + ">"
}

fn differences(old: Text, new: Text) -> List<Text> { sites(changed(old, new).report().suspects) }

// Where items have ids, what is found under `[]` must be what comparing each item with itself
// finds, whatever else the items hold.
fn expect_paired_by_id(
  old_ids: [Int],
  new_ids: [Int],
  written: [Text],
  cents: [Int],
  fields: [Text],
  edit rng: random.Rng,
) {
  // If each list has ids of its own, they may be made up, and then pairing is a guess. If each has
  // names of its own, an item may have been renamed.
  one_has_all = old_ids.all(id => new_ids.has(id)) or new_ids.all(id => old_ids.has(id))
  id_key = ["id", "_id", "uuid", "key", "sku", "name"][rng.below(if one_has_all { 6 } else { 5 })]
  old = Map.of(old_ids, id => (id, item(id_key, written[id], cents[id], fields, edit rng)))
  new = Map.of(new_ids, id => (id, item(id_key, written[id], cents[id], fields, edit rng)))

  var expected = Set<Text>()
  for id, was in old {
    if new.get(id) is some(now) { expected.extend(differences("[{was}]", "[{now}]")) }
  }

  found = differences("[{old.values().join(",")}]", "[{new.values().join(",")}]")
  on_items = Set.of(found.filter(site => site.starts_with("$[]")))
  expect expected.has_all(on_items)

  if one_has_all {
    expect on_items == expected and not found.any(site => site.starts_with("$[?]"))
  }
}

// Every list has item 0, since lists that share no id are paired by a guess.
fn draw_ids(edit rng: random.Rng) -> List<Int> {
  var ids = List.filled_by(4, id => Int(id)).filter(id => id == 0 or rng.chance(0.6))
  rng.shuffle(edit ids)
  ids
}

test "an item is compared with itself, whatever else it holds" (seed: Int) {
  var rng = random.new(seed)
  for count in [1, 2, 3, 20] {
    fields = List.filled_by(count, _ => copy decoys[rng.below(decoys.size)])
    for written in spellings {
      for cents in [[0, 1, 2, 3], [5, 5, 5, 5]] {
        expect_paired_by_id(
          draw_ids(edit rng),
          draw_ids(edit rng),
          written,
          cents,
          fields,
          edit rng,
        )
      }
    }
  }
}

test "an item's own id decides, even if it's an object or a list" {
  (a, b) = each(("<'$oid': 'a'>", "<'$oid': 'b'>"), ("['a']", "['b']"))
  summary = summarize(100, (_, server) => {
    (first, second) = if server is :second_old { ("w2", "w1") } else { ("w1", "w2") }
    cents = if server is :new { 99 } else { 100 }
    "[<'_id': {a}, 'cents': {cents}, 'worker': <'name': '{first}'>>,"
      + " <'_id': {b}, 'cents': 200, 'worker': <'name': '{second}'>>]"
  })

  expect suspects(summary) == ["$[].cents value always_agreed"]
  expect summary.report().suspects[0].score == 10.0
  expect sites(summary.report().noise) == ["$[].worker.name value"]
}

test "a list that's only shuffled isn't taken for another id" {
  expect differences("[<'sku': [1, 2]>, <'sku': [3]>]", "[<'sku': [2, 1]>, <'sku': [3]>]")
    == ["$[].sku order"]
}

test "a shuffled id is another id if its item has changed too" {
  old = "[<'sku': [1, 2], 'ms': 1>, <'sku': [3, 4], 'ms': 2>]"
  new = "[<'sku': [2, 1], 'ms': MS>, <'sku': [3, 4], 'ms': 2>]"
  expect suspects(changed(old, new.replace("MS", "5")))
    == ["$[?].ms value always_agreed", "$[?].sku order always_agreed"]
  expect differences(old, new.replace("MS", "1")) == ["$[].sku order"]
}
