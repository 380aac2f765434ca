// Scores that are equal by the formula, to each other or to the threshold.

import random
import shadow { Identity, Options, Summary }
import ./helpers { by_id, summarize, suspects }

fn scores(summary: Summary) -> List<F64> { summary.report().suspects.map(each => each.score) }

test "collapsed keys that go blank reach the threshold exactly, however many a request has" {
  (keys, blanks) = (each(5, 7, 20), each(8, 9))
  summary = summarize(20, (request, server) => {
    at = if server is :new and request < blanks { 0 } else { 101 + Int(server) }
    "<{List.filled_by(keys, key => "'u{request * keys + key}': <'at': {at}>").join(",")}>"
  })

  if blanks == 8 {
    expect suspects(summary) == []
  } else {
    expect suspects(summary) == ["$.*.at value one_sided"] and scores(summary) == [3.0]
  }
}

test "so do named items that stand out" {
  summary = summarize(20, (request, server) => {
    c = if request < 9 { [1, 1, 2][Int(server)] } else { Int(server) + 1 }
    "[{List.filled_by(5, at => "<'id': {request * 5 + at}, 'c': {c}>").join(",")}]"
  }, by_id)

  expect suspects(summary) == ["$[].c value beyond_noise"] and scores(summary) == [3.0]
}

test "equal scores are ranked by how often the new version differed" {
  identities = [Identity.new("$.items", "id")]
  summary = summarize(1, (_, server) => {
    x = 1 + Int(server is :new)
    "<'z': {x}, 'items': [<'id': 1, 'c': {x}>, <'id': 2, 'c': {x}>]>"
  }, identities)

  expect suspects(summary) == ["$.items[].c value always_agreed", "$.z value always_agreed"]
  expect scores(summary) == [1.0, 1.0]
}

// In how many requests the new version and an old copy are odd, and the score that gives.
const whole_roots: List<(Int, Int, F64)> = [
  (3, 1, 1.0),
  (6, 3, 1.0),
  (5, 4, 1.0 / 3.0),
  (9, 7, 0.5),
  (11, 5, 1.5),
  (14, 2, 3.0),
  (16, 9, 1.4),
  (18, 7, 2.2),
]

test "however many items move together, a score is just what the formula gives" (seed: Int) {
  var rng = random.new(seed)
  (n, m, score) = whole_roots[rng.below(whole_roots.size)]
  (is_blank, is_for_key) = (rng.chance(0.5), rng.chance(0.5))
  fewer = 1 + rng.below(6)
  more = fewer + 1 + rng.below(6)

  identities = [Identity.new("$.*", "id"), Identity.new("$.*[].parts", "id")]
  summary = summarize(n + m, (request, server) => {
    is_odd = if request < n { server is :new } else { server is :first_old }
    usual = if is_blank { Int(server) + 1 } else { 1 }
    lists = [fewer, more].map(size => {
      parts = List.filled_by(size, at => {
        "<'id': {request * size + at}, 'c': {if is_odd { 0 } else { usual }}>"
      })

      // This item's noise lowers the score of the whole path.
      noisy =
        "<'id': 2, 'parts': [<'id': 'x', 'c': {if server is :first_old { 0 } else { usual }}>]>"
      "[<'id': 1, 'parts': [{parts.join(",")}]>{if is_for_key { ", {noisy}" } else { "" }}]"
    })

    "<'a': {lists[0]}, 'b': {lists[1]}>"
  }, identities)

  found = summary.report(Options { threshold: score }).suspects
  expect found.map(each => (each.path, each.score))
    == [("$.b[].parts[].c", score), ("$.a[].parts[].c", score)]
  expect found.all(each => (each.verdict is :one_sided) == is_blank and each.items.size == 1)
  expect summary.report(Options { threshold: score + 1e-12 }).suspects.is_empty()
}

test "a threshold that a caller works out by the formula is reached, however it was rounded" {
  (n, m) = (each(4..16), each(1..4))
  summary = summarize(n + m, (request, server) => {
    "{if request < n { server is :new } else { server is :first_old }}"
  })

  report = summary.report(Options { threshold: F64(n - m) / F64(n + m).sqrt() })
  expect report.suspects.map(finding => finding.verdict.name) == ["beyond_noise"]
}
