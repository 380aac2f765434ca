// What's a suspect and what's noise, on paths that aren't collapsed.

import random
import shadow { Counts, Options, Summary, Triple }
import ./helpers { only, shuffled, sites, summarize, suspects }

test "an empty summary has nothing to report" {
  report = Summary.new().report()
  expect report.requests == 0 and report.suspects.is_empty() and report.noise.is_empty()
}

test "each kind of noise is learned, and none is a suspect" {
  var rng = random.new(each(0..5))
  report = summarize(100, (_, _) => {
    "<'at': {rng.next()}, 'tags': {shuffled(["1", "2", "3"], edit rng)},"
      + " 'pad': [0{",0".repeat(rng.below(3))}] {if rng.chance(0.3) { ", 'hit': true" } else { "" }}>"
  }).report()

  expect report.suspects.is_empty()
  expect sites(report.noise) == ["$.at value", "$.hit presence", "$.pad length", "$.tags order"]
}

test "one difference in a thousand is reported if the old copies always agreed" {
  var rng = random.new(1)
  summary = summarize(1000, (request, server) => {
    "<'at': {rng.next()}, 'cents': {if server is :new and request == 617 { 4 } else { 5 }}>"
  })

  finding = only(summary.report(Options { threshold: each(3.0, 1e300) }).suspects)
  expect finding.path == "$.cents" and finding.verdict == :always_agreed and finding.seen == 1000
  expect finding.counts == Counts { new_differed: 1, new_stood_out: 1 }
  expect finding.samples.map(s => "{s.request}: {s.old_value} {s.new_value}") == ["r617: 5 4"]
}

test "noise in a value doesn't excuse its loss" {
  (broken, expected) =
    each(("<'at': null>", "$.at json_type"), ("<>", "$.at presence"), ("502!", "$ json_type"))
  var rng = random.new(1)
  summary = summarize(30, (request, server) => {
    if server is :new and request == 7 { broken } else { "<'at': {rng.next()}>" }
  })

  expect sites(summary.report().suspects) == [expected]
}

test "a noisy path is a suspect if the new version is much noisier" {
  var rng = random.new(each(0..5))
  summary = summarize(300, (_, server) => {
    "<'stale': {rng.chance(if server is :new { 0.3 } else { 0.05 })}, 'hit': {rng.chance(0.3)}>"
  })

  expect suspects(summary) == ["$.stale value beyond_noise"]
  expect summary.report(Options { threshold: 20.0 }).suspects.is_empty()
}

test "a list whose length varies a little can't be emptied" {
  var rng = random.new(1)
  summary = summarize(30, (_, server) => {
    if server is :new { "[]" } else { "[0{",0".repeat(rng.between(8, 12))}]" }
  })

  expect suspects(summary) == ["$ length beyond_noise"]
}

test "a clock that ticks between the three calls isn't a suspect" {
  summary = summarize(1000, (request, server) => "{(request * 7 + Int(server)) / 5}")
  expect suspects(summary).is_empty()
}

test "one route's noise doesn't excuse another's difference" {
  var summary = Summary.new()
  summary.add(Triple {
    request: "a",
    route: "GET /time",
    first_old: "1",
    second_old: "2",
    new: "3",
  })

  summary.add(Triple { request: "b", route: "GET /sum", first_old: "1", second_old: "1", new: "3" })
  expect suspects(summary) == ["GET /sum $ value always_agreed"]
}

test "a triple that is refused isn't counted" {
  var summary = Summary.new()
  deep = "[".repeat(1001) + "]".repeat(1001)
  expect summary.add(Triple {
    request: "a",
    first_old: "1",
    second_old: "2",
    new: deep,
  }) fails :too_deep

  expect summary.report().requests == 0 and summary.report().noise.is_empty()
}

test "a key that changes only in half a surrogate pair is a suspect" {
  summary =
    summarize(1, (_, server) => if server is :new { `<'\ud801':1>` } else { `<'\ud800':1>` })
  expect sites(summary.report().suspects) == [`$.�"\ud800" presence`, `$.�"\ud801" presence`]
}
