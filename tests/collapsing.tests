import random
import shadow { Options }
import ./helpers { sites, summarize, suspects }

test "a change under many ids is one suspect, whose samples name the ids" {
  var rng = random.new(1)
  summary = summarize(40, (request, server) => {
    "<'users': <'u{request}': <'hit': {rng.chance(0.2)}, 'admin': {server is :new}>>>"
  })

  expect suspects(summary) == ["$.users.*.admin value always_agreed"]
  report = summary.report()
  expect sites(report.noise) == ["$.users.*.hit value"]
  expect report.suspects[0].seen == 40 and report.suspects[0].counts.new_differed == 40
  expect report.suspects[0].samples[0].path == "$.users.u0.admin"
}

test "a field beside changing keys isn't collapsed with them, however rare it is" {
  var rng = random.new(1)
  summary = summarize(200, (request, server) => {
    error = if request == 9 { ", 'error': {Int(server is :new)}" } else { "" }
    "<'job{request}': {rng.below(3)}, 'total': {Int(server is :new and request == 5)} {error}>"
  })

  expect suspects(summary) == ["$.error value always_agreed", "$.total value always_agreed"]
}

test "keys that each copy makes up are noise" {
  var rng = random.new(each(0..5))
  summary = summarize(100, (_, _) => "<'sessions': <'s{rng.next()}': 1>>")
  expect suspects(summary).is_empty()
  expect sites(summary.report().noise) == ["$.sessions.* presence"]
}

test "a collapsed path is still a suspect if the new version is much noisier" {
  var rng = random.new(each(0..3))
  summary = summarize(60, (request, server) => {
    chance = if server is :new { 0.5 } else { 0.03 }
    "<{List.filled_by(20, at => "'u{request}-{at}': {rng.chance(chance)}").join(",")}>"
  })

  expect suspects(summary) == ["$.* value beyond_noise"]
}

test "what made-up keys hold is still checked, and so is their number" {
  var rng = random.new(each(0..3))
  summary = summarize(50, (request, server) => {
    sessions = ["reader", "writer"].map(role => {
      is_wrong = server is :new and request == 9 and role == "reader"
      "'s{rng.next()}': <'role': '{if is_wrong { "admin" } else { role }}', 'at': {rng.next()}>"
    })

    extra = if server is :new and request == 30 { ", 's{rng.next()}': <>" } else { "" }
    "<{sessions.join(",")}{extra}>"
  })

  expect suspects(summary) == ["$ key_count always_agreed", "$.?.role value always_agreed"]
  expect sites(summary.report().noise) == ["$.* presence", "$.?.at value"]
}

test "a renamed field is reported by its two names alone" {
  summary =
    summarize(10, (_, server) => if server is :new { "<'b': <'x': 2>>" } else { "<'a': <'x': 1>>" })

  expect sites(summary.report().suspects) == ["$.a presence", "$.b presence"]
}

test "what made-up keys hold is checked under collapsed keys too, and for each of them" {
  (users, wrong) = (each(5, 50), each(0..4))
  var rng = random.new(1)
  summary = summarize(50, (request, server) => {
    sessions = List.filled_by(4, n => {
      is_wrong = server is :new and request == 9 and n == wrong
      "'s{n}-{rng.next()}': <'n': {n}, 'admin': {is_wrong}>"
    })

    "<'u{request % users}': <{sessions.join(",")}>>"
  })

  expect suspects(summary) == ["$.*.?.admin value always_agreed"]
}
