import random
import shadow { Options }
import ./helpers { sites, summarize, suspects }

test "a change under many ids is one suspect, whose samples name the ids" {
  var rng = random.new(1)
  summary = summarize(40, (request, server) => {
    "<'users': <'u{request}': <'hit': {rng.chance(0.2)}, 'admin': {server is :new}>>>"
  })

  expect suspects(summary) == ["$.users.*.admin value always_agreed"]
  report = summary.report()
  expect sites(report.noise) == ["$.users.*.hit value"]
  expect report.suspects[0].seen == 40 and report.suspects[0].counts.new_differed == 40
  expect report.suspects[0].samples[0].path == "$.users.u0.admin"
}

test "noise under other keys doesn't excuse a key on which the old copies always agreed" {
  var rng = random.new(1)
  summary = summarize(400, (request, server) => {
    key = request % 20
    level = if key == 7 { Int(server is :new and request == 207) } else { rng.below(2) }
    "<'host{key}': {level}>"
  })

  expect suspects(summary) == ["$.* value agreed_for_key"]
  expect summary.report().suspects[0].samples.map(sample => sample.path) == ["$.host7"]
  expect "{summary.report()}".contains("$.* (value): the old copies always agreed under these keys")
}

test "a key that keeps coming back has a history, even above or below keys that have none" {
  (shape, expected) = each(
    ("<'HOST': <'up': LEVEL>>", "$.*.up"),
    ("<'HOST': <'JOB': LEVEL>>", "$.*.*"),
    ("<'JOB': <'HOST': LEVEL>>", "$.*.*"),
  )

  var rng = random.new(1)
  summary = summarize(400, (request, server) => {
    key = request % 20
    level = if key == 7 { Int(server is :new and request == 207) } else { rng.below(2) }
    shape.replace("HOST", "host{key}").replace("JOB", "job{request}").replace("LEVEL", "{level}")
  })

  expect suspects(summary) == ["{expected} value agreed_for_key"]
  expect summary.report().suspects[0].samples.map(sample => sample.request) == ["r207"]
}

test "noise under other keys doesn't excuse a key on which the old copies seldom disagreed" {
  // The new version is steady on the other keys, where the old copies take turns to stand out.
  (wrong, expected) = each((11, 0), (12, 1))
  summary = summarize(400, (request, server) => {
    (turn, key) = (request / 20, request % 20)
    is_odd = if key != 7 {
      Int(server) == turn % 2
    } else if server is :new {
      1 <= turn <= wrong
    } else {
      server is :first_old and turn == 0
    }

    "<'host{key}': {is_odd}>"
  })

  expect summary.report().suspects.size == expected
  finding = summary.report().suspects.first() else return
  expect finding.verdict == :beyond_noise_for_key and finding.score.to_fixed(2) == "3.05"
  expect finding.samples.map(sample => sample.path) == ["$.host7", "$.host7", "$.host7"]
  expect "{summary.report()}".contains("$.* (value): new stood out too often under these keys")
  expect summary.report(Options { threshold: 3.1 }).suspects.is_empty()
  expect summary.report(Options { interchangeable: ["$.*"] }).suspects.is_empty()
}

test "a rare word that keeps coming back isn't taken for a made-up one" {
  words = each(8, 20)  // With 20, the word is collapsed too.
  summary = summarize(40, (request, server) => {
    if request < words {
      word = "{Char(u8(97 + request))}word"
      return if server is :first_old { "<'{word}': 1>" } else { "<>" }
    }

    is_lost = request == 31 and server is :new
    if 30 <= request <= 31 and not is_lost { "<'coupon': 1>" } else { "<>" }
  })

  findings = summary.report().suspects.filter(finding => finding.aspect is :presence)
  expect findings.flat_map(finding => finding.samples).map(sample => sample.path) == ["$.coupon"]
}

test "a field beside changing keys isn't collapsed with them, however rare it is" {
  var rng = random.new(1)
  summary = summarize(200, (request, server) => {
    error = if request == 9 { ", 'error': {Int(server is :new)}" } else { "" }
    "<'job{request}': {rng.below(3)}, 'total': {Int(server is :new and request == 5)} {error}>"
  })

  expect suspects(summary) == ["$.error value always_agreed", "$.total value always_agreed"]
}

test "keys that each copy makes up are noise" {
  var rng = random.new(each(0..5))
  summary = summarize(100, (_, _) => "<'sessions': <'s{rng.next()}': 1>>")
  expect suspects(summary).is_empty()
  expect sites(summary.report().noise) == ["$.sessions.* presence"]
}

test "a collapsed path is still a suspect if the new version is much noisier" {
  var rng = random.new(each(0..3))
  summary = summarize(60, (request, server) => {
    chance = if server is :new { 0.5 } else { 0.03 }
    "<{List.filled_by(20, at => "'u{request}-{at}': {rng.chance(chance)}").join(",")}>"
  })

  expect suspects(summary) == ["$.* value beyond_noise"]
}

test "what made-up keys hold is still checked, and so is their number" {
  var rng = random.new(each(0..3))
  summary = summarize(50, (request, server) => {
    sessions = ["reader", "writer"].map(role => {
      is_wrong = server is :new and request == 9 and role == "reader"
      "'s{rng.next()}': <'role': '{if is_wrong { "admin" } else { role }}', 'at': {rng.next()}>"
    })

    extra = if server is :new and request == 30 { ", 's{rng.next()}': <>" } else { "" }
    "<{sessions.join(",")}{extra}>"
  })

  expect suspects(summary) == ["$ key_count always_agreed", "$.?.role value always_agreed"]
  expect sites(summary.report().noise) == ["$.* presence", "$.?.at value"]
}

test "a renamed field is reported by its two names alone" {
  summary =
    summarize(10, (_, server) => if server is :new { "<'b': <'x': 2>>" } else { "<'a': <'x': 1>>" })

  expect sites(summary.report().suspects) == ["$.a presence", "$.b presence"]
}

test "keys that are declared interchangeable share their noise" {
  summary = summarize(10, (request, server) => {
    "<'ann': {server is :first_old and request == 1}, 'bo': {server is :new and request == 2}>"
  })

  expect suspects(summary) == ["$.bo value always_agreed"]
  report = summary.report(Options { interchangeable: ["$.*"] })
  expect report.suspects.is_empty() and sites(report.noise) == ["$.* value"]
}

test "what made-up keys hold is checked under collapsed keys too, and for each of them" {
  (users, wrong) = (each(5, 50), each(0..4))
  var rng = random.new(1)
  summary = summarize(50, (request, server) => {
    sessions = List.filled_by(4, n => {
      is_wrong = server is :new and request == 9 and n == wrong
      "'s{n}-{rng.next()}': <'n': {n}, 'admin': {is_wrong}>"
    })

    "<'u{request % users}': <{sessions.join(",")}>>"
  })

  expect suspects(summary) == ["$.*.?.admin value always_agreed"]
}
