// A field that varies by itself can still be one that the new version forgot, or always fills in.

import random
import shadow { Options, Summary }
import ./helpers { Server, orders_of_three, saved_and_merged, sites, summarize, suspects }

test "a field that the old copies often send, and the new version never does, is a suspect" {
  var rng = random.new(1)
  summary = summarize(10_000, (_, server) => {
    if server is not :new and rng.chance(0.4) { "<'promo': 'x'>" } else { "<>" }
  })

  expect suspects(summary) == ["$.promo presence one_sided"]
}

test "a timestamp that is now always zero is a suspect" {
  var rng = random.new(1)
  summary = summarize(1000, (_, server) => "<'at': {if server is :new { 0 } else { rng.next() }}>")

  expect suspects(summary) == ["$.at value one_sided"]
}

// Each suspect, all of which have to be one-sided, with its direction, n, m and score.
fn one_sided(summary: Summary) -> List<Text> {
  summary.report().suspects.map(finding => {
    expect finding.verdict == :one_sided
    side = finding.one_sided else panic("no direction")
    "{finding.path} {finding.aspect.name}: {side.direction.name} {side.new_alone} {side.old_alone}"
      + " {finding.score.to_fixed(3)}"
  })
}

// In the first `both` requests both old copies send it, then only the first in 10, and only the
// second in 10 more. The new version never does.
fn is_sent(request: Int, server: Server, both: Int) -> Bool {
  server is not :new and (request < both or Int(server) == (request - both) / 10)
}

fn promos(both: Int, sent: Str, otherwise: Str) -> Summary {
  summarize(both + 20, (request, server) => {
    if is_sent(request, server, both) { sent } else { otherwise }
  })
}

test "each kind of blank is a suspect once the new version is alone often enough" {
  (sent, otherwise, expected) = each(
    ("<'promo': 'x'>", "<>", "$.promo presence: blank"),
    ("<'promo': 'x'>", "<'promo': null>", "$.promo json_type: blank"),
    ("<'promo': ['x']>", "<'promo': []>", "$.promo length: blank"),
    ("<'cached': false>", "<'cached': true>", "$.cached value: filled"),
  )

  expect one_sided(promos(10, sent, otherwise)) == ["{expected} 10 0 3.162"]
  report = promos(each(0, 8), sent, otherwise).report()
  expect report.suspects.is_empty()
  expect report.noise.map(finding => (finding.score, finding.one_sided is none)) == [(0.0, true)]
}

test "a field that a shuffled list's items have lost is a suspect" {
  summary = summarize(30, (request, server) => {
    promo = if is_sent(request, server, 10) { ", 'promo': 'x'" } else { "" }
    ids = if server is :second_old { [2, 1] } else { [1, 2] }
    "[{ids.map(id => "<'id': {id}{promo}>").join(",")}]"
  })

  expect one_sided(summary) == ["$[].promo presence: blank 10 0 3.162"]
  expect sites(summary.report().noise) == ["$ order"]
}

test "the samples are of requests in which the new version was alone" {
  (first, second, usual, blank) = each(("101", "102", "103", "0"), (`"a"`, `"b"`, `"c"`, `""`))
  summary = summarize(100, (request, server) => {
    "<'at': {[first, second, if request < 91 { usual } else { blank }][Int(server)]}>"
  })

  expect summary.report().suspects[0].score == 3.0
  expect "{summary.report()}" == """
    1 suspect in 100 requests

    1. $.at (value): new was alone blank 9 times, against 0 (score 3.0)
       seen 100, old differed 100, new differed 100
       r091: {first} -> {blank}
       r092: {first} -> {blank}
       r093: {first} -> {blank}

    """
}

test "blanks are weighed against the old copy that had more of them" {
  zeros = each(12, 21)
  summary = summarize(100, (request, server) => {
    is_zero = [request < 4, 4 <= request < 6, request >= 100 - zeros][Int(server)]
    "<'at': {if is_zero { 0 } else { 101 + Int(server) }}>"
  })

  expect one_sided(summary).join("")
    == if zeros == 21 { "$.at value: blank 21 4 3.400" } else { "" }
}

test "keys that go blank together count as one request" {
  zeros = each(1, 16)
  summary = summarize(20, (request, server) => {
    at = if server is :new and request < zeros { 0 } else { 101 + Int(server) }
    "<{List.filled_by(100, key => "'u{100 * request + key}': <'at': {at}>").join(",")}>"
  })

  expect one_sided(summary).join("")
    == if zeros == 16 { "$.*.at value: blank 1600 0 4.000" } else { "" }
}

test "blanks under other keys don't excuse those under a key that keeps coming back" {
  summary = summarize(45, (request, server) => {
    key = request % 5
    is_zero = if key == 3 { server is :new } else { server is :first_old }
    "<'host{key}': {if is_zero { 0 } else { 101 + Int(server) }}>"
  })

  expect one_sided(summary) == ["$.* value: blank 9 0 3.000"]
  expect summary.report().suspects[0].samples.map(sample => sample.path)
    == ["$.host3", "$.host3", "$.host3"]
  expect summary.report(Options { interchangeable: ["$.*"] }).suspects.is_empty()
}

test "the direction with the higher score is given, and blank on a tie" {
  // As floats, 45 / √135 is a little more than 15 / √15.
  (filled, expected) = each((90, "blank 15 0 3.873"), (91, "filled 91 45 3.944"))
  summary = summarize(60 + filled, (request, server) => {
    sent = if request < 15 { [1, 2, 0] } else if request < 60 { [1, 0, 0] } else { [0, 0, 1] }
    "{sent[Int(server)]}"
  })

  // These keep the new version from being the odd one out too often.
  var noisy = summarize(60, (_, server) => "{1 + Int(server is :first_old)}")
  noisy.merge(summary)
  expect one_sided(noisy) == ["$ value: {expected}"]
}

test "batches that are saved, loaded and merged in any order give the report of one" {
  (sent, otherwise) = ("<'promo': 'x'>", "<>")
  whole = promos(10, sent, otherwise)
  batches = [0, 10, 20].map(first_request => {
    summarize(10, (request, server) => {
      if is_sent(request, server, 10) { sent } else { otherwise }
    }, first_request: first_request)
  })

  merged = saved_and_merged(batches, orders_of_three[each(0..6)])
  expect merged == whole and merged.report() == whole.report()
}

test "of two keys that tie, the same one is shown whichever came first" {
  batches = List.filled_by(4, key => summarize(9, (_, server) => {
    is_zero = if key < 2 { server is :new } else { server is :first_old }
    "<'host{key}': {if is_zero { 0 } else { 101 + Int(server) }}>"
  }))

  report = saved_and_merged(batches, [0, 1, 2, 3]).report()
  expect report.suspects[0].samples[0].path == "$.host0"
  expect saved_and_merged(batches, [3, 2, 1, 0]).report() == report
}
