import random
import shadow { Counts, Options, Summary, Triple }
import ./helpers { only, shuffled, sites, summarize, suspects }

test "an empty summary has nothing to report" {
  report = Summary.new().report()
  expect report.requests == 0 and report.suspects.is_empty() and report.noise.is_empty()
}

test "each kind of noise is learned, and none is a suspect" {
  var rng = random.new(each(0..5))
  report = summarize(100, (_, _) => {
    "<'at': {rng.next()}, 'tags': {shuffled(["1", "2", "3"], edit rng)},"
      + " 'pad': [0{",0".repeat(rng.below(3))}] {if rng.chance(0.3) { ", 'hit': true" } else { "" }}>"
  }).report()

  expect report.suspects.is_empty()
  expect sites(report.noise) == ["$.at value", "$.hit presence", "$.pad length", "$.tags order"]
}

test "one difference in a thousand is reported if the old copies always agreed" {
  var rng = random.new(1)
  summary = summarize(1000, (request, server) => {
    "<'at': {rng.next()}, 'cents': {if server is :new and request == 617 { 4 } else { 5 }}>"
  })

  finding = only(summary.report(Options { threshold: each(3.0, 1e300) }).suspects)
  expect finding.path == "$.cents" and finding.verdict == :always_agreed and finding.seen == 1000
  expect finding.counts == Counts { new_differed: 1, new_stood_out: 1 }
  expect finding.samples.map(s => "{s.request}: {s.old_value} {s.new_value}") == ["r617: 5 4"]
}

test "a shuffled list with noisy items is still checked for its contents" {
  var rng = random.new(each(0..5))
  summary = summarize(50, (request, server) => {
    items = List.filled_by(6, n => {
      cents = if server is :new and request == 20 and n == 3 { 0 } else { n % 3 + 1 }
      "<'n': {n}, 'cents': {cents}, 'ms': {rng.below(40)}>"
    })

    shuffled(items, edit rng)
  })

  expect suspects(summary) == ["$[].cents value always_agreed"]
}

test "an item that is lost or doubled in a shuffled list is found" {
  (changed, expected) = each(("1,2", "$ length"), ("1,2,2", "$[] value"))
  var rng = random.new(1)
  summary = summarize(30, (request, server) => {
    items = if server is :new and request == 7 { changed } else { "1,2,3" }
    shuffled(items.split(',').map(item => "{item}"), edit rng)
  })

  expect sites(summary.report().suspects) == [expected]
}

test "noise in a value doesn't excuse its loss" {
  (broken, expected) =
    each(("<'at': null>", "$.at json_type"), ("<>", "$.at presence"), ("502!", "$ json_type"))
  var rng = random.new(1)
  summary = summarize(30, (request, server) => {
    if server is :new and request == 7 { broken } else { "<'at': {rng.next()}>" }
  })

  expect sites(summary.report().suspects) == [expected]
}

test "a noisy path is a suspect if the new version is much noisier" {
  var rng = random.new(each(0..5))
  summary = summarize(300, (_, server) => {
    "<'stale': {rng.chance(if server is :new { 0.3 } else { 0.05 })}, 'hit': {rng.chance(0.3)}>"
  })

  expect suspects(summary) == ["$.stale value beyond_noise"]
  expect summary.report(Options { threshold: 20.0 }).suspects.is_empty()
}

test "a list whose length varies a little can't be emptied" {
  var rng = random.new(1)
  summary = summarize(30, (_, server) => {
    if server is :new { "[]" } else { "[0{",0".repeat(rng.between(8, 12))}]" }
  })

  expect suspects(summary) == ["$ length beyond_noise"]
}

test "a clock that ticks between the three calls isn't a suspect" {
  summary = summarize(1000, (request, server) => "{(request * 7 + Int(server)) / 5}")
  expect suspects(summary).is_empty()
}

test "one route's noise doesn't excuse another's difference" {
  var summary = Summary.new()
  summary.add(Triple {
    request: "a",
    route: "GET /time",
    first_old: "1",
    second_old: "2",
    new: "3",
  })

  summary.add(Triple { request: "b", route: "GET /sum", first_old: "1", second_old: "1", new: "3" })
  expect suspects(summary) == ["GET /sum $ value always_agreed"]
}

test "a triple that is refused isn't counted" {
  var summary = Summary.new()
  deep = "[".repeat(1001) + "]".repeat(1001)
  expect summary.add(Triple {
    request: "a",
    first_old: "1",
    second_old: "2",
    new: deep,
  }) fails :too_deep

  expect summary.report().requests == 0 and summary.report().noise.is_empty()
}

test "fields that match by chance don't outvote an item's id" {
  size = each(2, 3)
  var rng = random.new(1)
  report = summarize(500, (_, _) => {
    items = List.filled_by(
      size,
      id => "<'id': {id}, 'f': {rng.below(2)}, 'g': {rng.below(3)}, 'h': {rng.below(5)}>",
    )
    shuffled(items, edit rng)
  }).report()

  expect report.suspects.is_empty()
  expect sites(report.noise) == ["$ order", "$[].f value", "$[].g value", "$[].h value"]
}

test "a list whose members vary is still checked on the items that stay" {
  var rng = random.new(each(0..3))
  summary = summarize(100, (request, server) => {
    items = [1, 2, 3, 10 + rng.below(5)].map(id => {
      "<'id': {id}, 'cents': {if server is :new and request == 7 and id == 2 { 0 } else { id }}>"
    })

    shuffled(items, edit rng)
  })

  expect suspects(summary) == ["$[].cents value always_agreed"]
}

test "a key that changes only in half a surrogate pair is a suspect" {
  summary =
    summarize(1, (_, server) => if server is :new { `<'\ud801':1>` } else { `<'\ud800':1>` })
  expect sites(summary.report().suspects) == [`$.�"\ud800" presence`, `$.�"\ud801" presence`]
}

test "a list whose members mostly vary is still checked on the items that stay" {
  summary = summarize(20, (request, server) => {
    // In one request, the item that stays is closed, and a newcomer is open in its place.
    open = if server is :new and request == 7 { 1 } else { 0 }
    items = List.filled_by(4, at => {
      is_open = at == open or (at == 3 and request == 0 and server is :first_old)
      "<'id': {if at == 0 { 0 } else { 10 * Int(server) + at }}, 'open': {is_open}>"
    })

    "[{items.join(",")}]"
  })

  expect sites(summary.report().suspects) == ["$[].open value"]
}

test "every suspect is listed and printed, however many there are" {
  summary = summarize(1, (_, server) => {
    "<{List.filled_by(1500, at => "'field{at}': {server is :new}").join(",")}>"
  })

  report = summary.report()
  expect report.suspects.size == 1500 and "{report}".count("the old copies always agreed") == 1500
}

test "a noisy part of an item doesn't outvote its id" {
  var rng = random.new(1)
  summary = summarize(20, (request, server) => {
    items = List.filled_by(3, id => {
      cents = 100 * id + Int(server is :new and request == 7 and id == 1)
      worker = (id + Int(server)) % 3
      "<'id': {id}, 'cents': {cents}, 'worker': <'id': {worker}, 'name': 'w{worker}'>>"
    })

    shuffled(items, edit rng)
  })

  expect suspects(summary) == ["$[].cents value always_agreed"]
}

test "two items aren't the same one just because a part of them is" {
  var rng = random.new(1)
  summary = summarize(20, (request, server) => {
    items = [1, 2, 3 + Int(server)].map(id => {
      cents = 100 * id + Int(server is :new and request == 7 and id == 1)
      "<'id': {id}, 'cents': {cents}, 'category': <'id': {min(id, 3)}>>"
    })

    shuffled(items, edit rng)
  })

  expect suspects(summary) == ["$[].cents value always_agreed"]
}

test "noise in one of two equal items doesn't excuse a change in order" {
  summary = summarize(2, (request, server) => {
    (tea, bun) = ("<'item': 'tea'>", "<'item': 'bun'>")
    if request == 1 {
      return if server is :new { "[{bun}, {tea}]" } else { "[{tea}, {bun}]" }
    }

    "[{if server is :first_old { "<'item': 'tea', 'hit': true>" } else { tea }}, {bun}, {tea}]"
  })

  expect suspects(summary) == ["$ order always_agreed"]
}
