import json

// Replies with few parts, so that generated triples often agree and share paths.
type Digit = Int where 0 <= it <= 2
type Id = Int where 0 <= it <= 7
type Items = List<(Digit, Digit)> where it.size <= 3
type Reply = error_page | number(Digit) | record(Digit?, Id, Digit) | list(Items)
type Exchange { request: Id, first_old: Reply, second_old: Reply?, new: Reply? }

fn Reply.written(self) -> Text {
  match self {
    :error_page => "Bad gateway"
    :number(n) => "{n}"
    :record(size, id, n) => json.object().put("size", size).put("u{id}", n).finish()
    :list(items) => "[{items.map(((id, n)) => "\{\"id\": {id}, \"n\": {n}}").join(",")}]"
  }
}

fn summary_of(batch: [Exchange]) -> Summary {
  var summary = Summary.new()
  for each in batch {
    summary.add(Triple {
      request: "{each.request}",
      first_old: each.first_old.written(),
      second_old: (each.second_old else each.first_old).written(),
      new: (each.new else each.first_old).written(),
    })
  }

  summary
}

test "a saved summary reads back the same" (batch: List<Exchange>) {
  summary = summary_of(batch)
  loaded = Summary.from_json(summary.to_json())
  expect loaded == summary and loaded.report() == summary.report()
}

const saved = `{"requests":2,"paths":{"$":{"seen":{"requests":2,"as_object":2},"tallies":[]},`
  + `"$.a":{"seen":{"requests":1,"as_object":0},"tallies":[["value",{"counts":{"old_differed":0,`
  + `"new_differed":1,"first_old_stood_out":0,"second_old_stood_out":0,"new_stood_out":1},`
  + `"crowding":1,"samples":[{"request":"r","path":"$.a","old_value":"1","new_value":"2",`
  + `"old_copies_agreed":true}]}]]}}}`

test "the saved form stays readable" {
  expect Summary.from_json(saved).report().suspects.map(finding => finding.path) == ["$.a"]
  expect Summary.from_json(saved).to_json() == saved
}

test "a summary is saved as just this text" {
  text = `{"requests":1,"paths":{"$":{"seen":{"requests":1,"as_object":1},"tallies":[["key_count",`
    + `{"counts":{"old_differed":1,"new_differed":0,"first_old_stood_out":0,`
    + `"second_old_stood_out":1,"new_stood_out":0},"crowding":1}]]},`
    + `"$.a":{"seen":{"requests":1,"as_object":0},"tallies":[["presence",`
    + `{"counts":{"old_differed":1,"new_differed":0,"first_old_stood_out":0,`
    + `"second_old_stood_out":1,"new_stood_out":0},"crowding":1,`
    + `"blank":{"second_old":1,"crowding":1}}],["value",`
    + `{"counts":{"old_differed":0,"new_differed":1,"first_old_stood_out":0,`
    + `"second_old_stood_out":0,"new_stood_out":0},"samples":[{"request":"r000","path":"$.a",`
    + `"old_value":"1","new_value":"0","old_copies_agreed":true}]}]],"uncompared":1}}}`

  var summary = Summary.new()
  summary.add(Triple { request: "r000", first_old: `{"a": 1}`, second_old: `{}`, new: `{"a": 0}` })
  expect summary.to_json() == text
  expect Summary.from_json(text).to_json() == text
}

test "a damaged summary is refused" {
  (good, bad) = each(
    (`}}}`, `}`),
    (`"$":`, `"other $":`),
    (`"new_differed":1`, `"new_differed":-1`),
    (`"new_differed":1`, `"new_differed":2`),
    (`"tallies":[]`, `"tallies":[["order",{}],["order",{}]]`),
    (`"requests":1`, `"requests":3`),
    (`"new_differed":1`, `"new_differed":0`),
    (`"old_differed":0,"new_differed":1`, `"old_differed":1,"new_differed":0`),
    (`"second_old_stood_out":0,"new_stood_out":1`, `"second_old_stood_out":1,"new_stood_out":0`),
    (`"tallies":[]`, `"tallies":[["order",{}]]`),
    (`"crowding":1`, `"crowding":0`),
    (`"crowding":1`, `"crowding":2,"partings":[{"here":2}]`),
    (`"crowding":1`, `"crowding":2,"partings":[{"elsewhere":2}]`),
    (`"crowding":1`, `"crowding":2,"partings":[{},{}]`),
    (`"new_stood_out":1`, `"new_stood_out":0`),
    (`"tallies":[]`, `"tallies":[],"uncompared":3`),
    (`"as_object":2`, `"as_object":0`),
    (`"requests":2`, `"requests":72057594037927936`),
  )

  expect Summary.from_json(saved.replace(good, bad)) fails BadSummary { .. }
}

test "counts of copies that were alone are read back, unless they're impossible" {
  direction = each("blank", "filled")
  good = `"new":1,"crowding":1`
  with_alone = saved.replace("true}]", "true}],\"{direction}\":\{{good}}")
  expect Summary.from_json(with_alone).to_json() == with_alone

  bad = each(
    `"new":2,"crowding":2`,
    `"first_old":1,"crowding":1`,
    `"second_old":1,"crowding":1`,
    `"new":1`,
    `"crowding":1`,
    `"new":1,"crowding":2,"partings":[{"here":2}]`,
    `"new":1,"crowding":2,"partings":[{},{}]`,
    `"new":1,"crowding":72057594037927935`,
  )

  expect Summary.from_json(with_alone.replace(good, bad)) fails BadSummary { .. }
}

test "batches merge, in either order, to one combined batch" (
  a: List<Exchange>,
  b: List<Exchange>,
) {
  combined = summary_of(a + b)
  var forward = summary_of(a), backward = summary_of(b)
  forward.merge(summary_of(b))
  backward.merge(summary_of(a))
  expect forward == combined and backward == combined
  expect forward.report() == combined.report() and backward.report() == combined.report()
}

// What a summary would hold if it had been saved without the counts of copies that were alone.
fn with_no_copy_alone(take summary: Summary) -> Summary {
  for _, edit each in summary.evidence.tallies {
    each.blank = none
    each.filled = none
  }

  Summary.from_json(summary.to_json())
}

test "blanks only ever turn noise into a one-sided suspect" (batch: List<Exchange>) {
  summary = summary_of(batch)
  for threshold in [0.1, 1.0, 3.0] {
    report = summary.report(Options { threshold })
    without = with_no_copy_alone(summary).report(Options { threshold })
    expect report.suspects.filter(finding => finding.verdict is not :one_sided) == without.suspects
    expect report.noise == without.noise.filter(finding => {
      not report.suspects.any(each => each.path == finding.path and each.aspect == finding.aspect)
    })
  }
}

test "keys that no batch could collapse alone are collapsed once they're merged" {
  var total = Summary.new()
  for id in 0..4 {
    exchange = Exchange {
      request: id,
      first_old: :record(0, id, 1),
      second_old: none,
      new: :record(0, id, 2),
    }

    total.merge(Summary.from_json(summary_of([exchange]).to_json()))
  }

  expect total.report().suspects.map(finding => finding.path) == ["$.*"]
}

test "a new version that copies an old one is never a suspect" (batch: List<(Exchange, Bool)>) {
  copying = batch.map(((each, copies_second)) => {
    Exchange { ..each, new: if copies_second { each.second_old } else { none } }
  })

  expect summary_of(copying).report().suspects.is_empty()
}

test "with steady old copies, any change at all is a suspect" (batch: List<Exchange>) {
  report = summary_of(batch.map(each => Exchange { ..each, second_old: none })).report()
  expect report.noise.is_empty()
  expect report.suspects.is_empty()
    == batch.all(each => (each.new else each.first_old) == each.first_old)
}
