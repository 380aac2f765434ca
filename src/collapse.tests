import ./comparing { Triple }
import /tests/helpers { word }

fn object(keys: [Text], value: Str = "0") -> Text {
  `{` + keys.map(key => "\"{key}\": {value}").join(",") + `}`
}

// `reply` is given the request's number, and 0, 1 or 2 for the copy.
fn learn(requests: Int, reply: fn(Int, Int) -> Text) -> Collapsed {
  var all = Evidence {}
  for n in 0..requests {
    all.merge(comparing.of_triple(Triple {
      request: "",
      first_old: reply(n, 0),
      second_old: reply(n, 1),
      new: reply(n, 2),
    }))
  }

  collapse(all)
}

fn placed(path: Text, own_path: Text) -> Placement {
  Placement { path, for_presence: own_path, for_contents: own_path }
}

test "ids are collapsed, and the fields beside and under them are kept" {
  learned = learn(4, (n, _) => object(["total", "u{n}"], `{"name": 1}`))
  expect learned.seen.keys().sorted() == ["$", "$.*", "$.*.name", "$.total", "$.total.name"]
  expect learned.placements["$.u2.name"] == placed("$.*.name", "$.*.name")
  expect learned.seen["$.*.name"].requests == 4
}

test "an id that comes back has a history of its own" {
  learned = learn(8, (n, _) => object(["u{n % 4}"]))
  expect learned.placements["$.u2"] == placed("$.*", "$.u2")
}

test "an id that the old copies never both had has a history only of its presence" {
  learned =
    learn(8, (n, server) => if server == 1 { `{}` } else { object(["u{n % 4}"], `{"a": 1}`) })
  expect learned.placements["$.u2"]
    == Placement { path: "$.*", for_presence: "$.u2", for_contents: "$.*" }
  expect learned.placements["$.u2.a"] == placed("$.*.a", "$.*.a")
}

test "a few ids, or the same ones each time, are not changing keys" {
  expect not learn(30, (n, _) => object(["u{n % 3}"])).seen.has("$.*")
  expect not learn(30, (_, _) => object(["p50", "p90", "p95", "p99"])).seen.has("$.*")
}

test "the fields of an object that is usually null are not changing keys" {
  learned = learn(30, (n, _) => if n == 0 { object(["p50", "p90", "p95", "p99"]) } else { "null" })
  expect not learned.seen.has("$.*")
}

test "objects under collapsed keys are studied together" {
  learned = learn(4, (n, _) => object(["u{n}"], object(["order{n}"])))
  expect learned.placements["$.u1.order1"]?.path == "$.*.*"
}

test "many words are collapsed, but each keeps its history" {
  expect learn(16, (n, _) => object([word(n)])).placements["$.ab"] == placed("$.*", "$.ab")
  expect not learn(15, (n, _) => object([word(n)])).seen.has("$.*")
}

test "the optional fields of a large record are kept" {
  learned = learn(60, (n, _) => object(List.filled_by(6, at => word(at + 26)) + [word(n % 20)]))
  expect not learned.seen.has("$.*")
}

test "words that each copy makes up have no history" {
  learned = learn(4, (n, server) => object([word(n * 3 + server)]))
  expect learned.placements["$.ac"] == placed("$.*", "$.*")
}
