// Scores, the threshold and ranks, and how keys or names that move together count for less.

import random
import shadow { Finding, Identity, Options, Summary, Verdict }
import ./helpers { by_id, only, summarize, suspects }

fn scores(summary: Summary) -> List<F64> { summary.report().suspects.map(each => each.score) }

test "a noisy path is a suspect from the ninth time that the new version alone stands out" {
  wrong = each(8, 9)
  summary = summarize(10, (request, server) => {
    "{if request == 9 { Int(server) } else { Int(server is :new and request < wrong) }}"
  })

  expect summary.report().suspects.size == Int(wrong == 9)
}

test "suspects are ranked by their evidence" {
  summary = summarize(100, (request, server) => {
    is_new = server is :new
    is_flaky = server is :first_old and request == 99
    "<'a': {is_new and request < 2}, 'b': {is_new and request < 90},"
      + " 'c': {is_flaky or (is_new and request < 40)}>"
  })

  expect suspects(summary)
    == ["$.b value always_agreed", "$.c value beyond_noise", "$.a value always_agreed"]
}

test "equal scores are ranked by how often the new version differed, and then by path" {
  summary = summarize(2, (request, server) => {
    once = Int(server) * request
    "<'c': {once}, 'b': {Int(server)}, 'a': {once}>"
  })

  expect summary.report().noise.map(finding => finding.path) == ["$.b", "$.a", "$.c"]
}

test "collapsed keys that go blank reach the threshold exactly, however many a request has" {
  (keys, blanks) = (each(5, 7, 20), each(8, 9))
  summary = summarize(20, (request, server) => {
    at = if server is :new and request < blanks { 0 } else { 101 + Int(server) }
    "<{List.filled_by(keys, key => "'u{request * keys + key}': <'at': {at}>").join(",")}>"
  })

  if blanks == 8 {
    expect suspects(summary) == []
  } else {
    expect suspects(summary) == ["$.*.at value one_sided"] and scores(summary) == [3.0]
  }
}

test "so do named items that stand out" {
  summary = summarize(20, (request, server) => {
    c = if request < 9 { [1, 1, 2][Int(server)] } else { Int(server) + 1 }
    "[{List.filled_by(5, at => "<'id': {request * 5 + at}, 'c': {c}>").join(",")}]"
  }, by_id)

  expect suspects(summary) == ["$[].c value beyond_noise"] and scores(summary) == [3.0]
}

test "equal scores are ranked by how often the new version differed" {
  identities = [Identity.new("$.items", "id")]
  summary = summarize(1, (_, server) => {
    x = 1 + Int(server is :new)
    "<'z': {x}, 'items': [<'id': 1, 'c': {x}>, <'id': 2, 'c': {x}>]>"
  }, identities)

  expect suspects(summary) == ["$.items[].c value always_agreed", "$.z value always_agreed"]
  expect scores(summary) == [1.0, 1.0]
}

// In how many requests the new version and an old copy are odd, and the score that gives.
const whole_roots: List<(Int, Int, F64)> = [
  (3, 1, 1.0),
  (6, 3, 1.0),
  (5, 4, 1.0 / 3.0),
  (9, 7, 0.5),
  (11, 5, 1.5),
  (14, 2, 3.0),
  (16, 9, 1.4),
  (18, 7, 2.2),
]

test "however many items move together, a score is just what the formula gives" (seed: Int) {
  var rng = random.new(seed)
  (n, m, score) = whole_roots[rng.below(whole_roots.size)]
  (is_blank, is_for_key) = (rng.chance(0.5), rng.chance(0.5))
  fewer = 1 + rng.below(6)
  more = fewer + 1 + rng.below(6)

  identities = [Identity.new("$.*", "id"), Identity.new("$.*[].parts", "id")]
  summary = summarize(n + m, (request, server) => {
    is_odd = if request < n { server is :new } else { server is :first_old }
    usual = if is_blank { Int(server) + 1 } else { 1 }
    lists = [fewer, more].map(size => {
      parts = List.filled_by(size, at => {
        "<'id': {request * size + at}, 'c': {if is_odd { 0 } else { usual }}>"
      })

      // This item's noise lowers the score of the whole path.
      noisy =
        "<'id': 2, 'parts': [<'id': 'x', 'c': {if server is :first_old { 0 } else { usual }}>]>"
      "[<'id': 1, 'parts': [{parts.join(",")}]>{if is_for_key { ", {noisy}" } else { "" }}]"
    })

    "<'a': {lists[0]}, 'b': {lists[1]}>"
  }, identities)

  found = summary.report(Options { threshold: score }).suspects
  expect found.map(each => (each.path, each.score))
    == [("$.b[].parts[].c", score), ("$.a[].parts[].c", score)]
  expect found.all(each => (each.verdict is :one_sided) == is_blank and each.items.size == 1)
  expect summary.report(Options { threshold: score + 1e-12 }).suspects.is_empty()
}

test "a threshold that a caller works out by the formula is reached, however it was rounded" {
  (n, m) = (each(4..16), each(1..4))
  summary = summarize(n + m, (request, server) => {
    "{if request < n { server is :new } else { server is :first_old }}"
  })

  report = summary.report(Options { threshold: F64(n - m) / F64(n + m).sqrt() })
  expect report.suspects.map(finding => finding.verdict.name) == ["beyond_noise"]
}

test "many keys that move together count as one request" {
  var rng = random.new(each(0..10))
  summary = summarize(30, (request, _) => {
    is_cached = rng.chance(0.3)
    "<{List.filled_by(60, at => "'u{request}-{at}': {is_cached}").join(",")}>"
  })

  expect suspects(summary).is_empty()
}

test "a collapsed path's score is that of its requests, however many keys move together" {
  keys = each(1, 4, 25)
  summary = summarize(16, (request, server) => {
    "<{List.filled_by(keys, at => "'u{request}-{at}': {server is :new}").join(",")}>"
  })

  expect summary.report().suspects.map(finding => finding.score) == [4.0]
}

test "paths that can't be collapsed together don't lower each other's score" {
  summary = summarize(16, (request, server) => {
    is_new = server is :new
    "<'u{request}': {is_new}, 'deep': <'a': {is_new}>, 'list': [0{",0".repeat(Int(is_new))}]>"
  })

  expect summary.report().suspects.map(finding => finding.score) == [4.0, 4.0, 4.0]
}

test "one key is a suspect from the threshold on, and only then lends its score to the path" {
  (wrong, verdict, score) = each((8, Verdict.noise, 0.0), (9, Verdict.beyond_noise_for_key, 3.0))
  summary = summarize(50, (request, server) => {
    (turn, key) = (request / 5, request % 5)
    if key != 0 { return "<'host{key}': {server is :first_old}>" }
    "<'host0': {if turn == 9 { Int(server) } else { Int(server is :new and turn < wrong) }}>"
  })

  report = summary.report()
  expect (report.suspects + report.noise).map(each => (each.verdict, each.score))
    == [(verdict, score)]
}

test "a fault in many fields of a record is as much a suspect as a fault in one" {
  fields = each(1, 30)
  summary = summarize(50, (request, server) => {
    is_stale = if server is :new { request >= 15 } else { server is :first_old and request == 0 }
    "<'u{request}': <{List.filled_by(fields, at => "'field{at}': {is_stale}").join(",")}>>"
  })

  expect summary.report().suspects.map(finding => finding.score) == List.filled(fields, 34.0 / 6.0)
}

test "names that move together count for less, but an item's other fields don't" {
  summary = summarize(4, (request, server) => {
    items = List.filled_by(25, at => {
      "<'id': {request * 25 + at}, 'a': {server is :new}, 'b': {server is :new}>"
    })

    "[{items.join(",")}]"
  }, by_id)

  expect summary.report().suspects.map(each => (each.counts.new_differed, each.score))
    == [(100, 2.0), (100, 2.0)]
}

// The keys of the objects at one level of a reply, and how many each has.
type Level = fields(Int) | ids(Int) | words(Int)

fn Level.keys(self, request: Int) -> List<Text> {
  match self {
    :fields(count) => List.filled_by(count, at => "field{at}")
    :ids(count) => List.filled_by(count, at => "u{(request * count + at) % 30}")
    :words(count) => List.filled_by(count, at => "{Char(u8(97 + request))}{Char(u8(97 + at))}")
  }
}

fn reply(levels: [Level], request: Int, path: Str, value: fn(Str) -> Bool) -> Text {
  level = levels.first() else return "{value(path)}"
  members = level.keys(request).map(key => {
    "'{key}': {reply(levels[1..], request, "{path}.{key}", value)}"
  })

  "<{members.join(",")}>"
}

fn findings(summary: Summary) -> List<Finding> {
  report = Summary.from_json(summary.to_json()).report()
  report.suspects + report.noise
}

// A finding is about one path, so the other fields of a reply mustn't change it. This compares the
// report with one on the same replies, cut down to the first field of each record.
fn expect_same_without_other_fields(levels: [Level], edit rng: random.Rng) {
  var drawn = Map<Text, Bool>()
  move_together = rng.chance(0.5)
  cut_down = levels.map(level => if level is :fields(_) { Level.fields(1) } else { level })

  var reports = List<List<Finding>>()
  for shape in [copy levels, cut_down] {
    reports.push(findings(summarize(20, (request, server) => {
      reply(shape, request, "$", path => {
        cause = "{request} {server.name} {if move_together { "" } else { path }}"
        drawn.get_or_insert(cause, rng.chance(if server is :new { 0.6 } else { 0.1 }))
      })
    })))
  }

  alone = only(reports[1])
  expect reports[0].filter(finding => finding.path == alone.path) == [alone]
}

fn changing_keys(edit rng: random.Rng) -> Level {
  if rng.chance(0.5) { :ids(1 + rng.below(3)) } else { :words(1 + rng.below(3)) }
}

test "fields above and below a collapsed key don't change each other's findings" (seed: Int) {
  var rng = random.new(seed)
  var levels = List.filled_by(1 + rng.below(3), _ => Level.fields(1 + rng.below(3)))
  levels.push(changing_keys(edit rng))
  rng.shuffle(edit levels)
  expect_same_without_other_fields(levels, edit rng)
}

test "nor do a record's fields above, between or below two collapsed keys" (seed: Int) {
  var rng = random.new(seed)
  var levels = [changing_keys(edit rng), changing_keys(edit rng), Level.fields(2 + rng.below(3))]
  rng.shuffle(edit levels)
  expect_same_without_other_fields(levels, edit rng)
}
