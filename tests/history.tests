// Which collapsed keys and names have a history, and so are judged by themselves too.

import random
import shadow { Identity, Options, Summary }
import ./helpers { Server, by_id, listed, only, saved_and_merged, sites, summarize, suspects }

test "noise under other keys doesn't excuse a key on which the old copies always agreed" {
  var rng = random.new(1)
  summary = summarize(400, (request, server) => {
    key = request % 20
    level = if key == 7 { Int(server is :new and request == 207) } else { rng.below(2) }
    "<'host{key}': {level}>"
  })

  expect suspects(summary) == ["$.* value agreed_for_key"]
  expect summary.report().suspects[0].samples.map(sample => sample.path) == ["$.host7"]
  expect "{summary.report()}".contains("$.* (value): the old copies always agreed under these keys")
}

test "a key that keeps coming back has a history, even above or below keys that have none" {
  (shape, expected) = each(
    ("<'HOST': <'up': LEVEL>>", "$.*.up"),
    ("<'HOST': <'JOB': LEVEL>>", "$.*.*"),
    ("<'JOB': <'HOST': LEVEL>>", "$.*.*"),
  )

  var rng = random.new(1)
  summary = summarize(400, (request, server) => {
    key = request % 20
    level = if key == 7 { Int(server is :new and request == 207) } else { rng.below(2) }
    shape.replace("HOST", "host{key}").replace("JOB", "job{request}").replace("LEVEL", "{level}")
  })

  expect suspects(summary) == ["{expected} value agreed_for_key"]
  expect summary.report().suspects[0].samples.map(sample => sample.request) == ["r207"]
}

test "noise under other keys doesn't excuse a key on which the old copies seldom disagreed" {
  // The new version is steady on the other keys, where the old copies take turns to stand out.
  (wrong, expected) = each((11, 0), (12, 1))
  summary = summarize(400, (request, server) => {
    (turn, key) = (request / 20, request % 20)
    is_odd = if key != 7 {
      Int(server) == turn % 2
    } else if server is :new {
      1 <= turn <= wrong
    } else {
      server is :first_old and turn == 0
    }

    "<'host{key}': {is_odd}>"
  })

  expect summary.report().suspects.size == expected
  finding = summary.report().suspects.first() else return
  expect finding.verdict == :beyond_noise_for_key and finding.score.to_fixed(2) == "3.05"
  expect finding.samples.map(sample => sample.path) == ["$.host7", "$.host7", "$.host7"]
  expect "{summary.report()}".contains("$.* (value): new stood out too often under these keys")
  expect summary.report(Options { threshold: 3.1 }).suspects.is_empty()
  expect summary.report(Options { interchangeable: ["$.*"] }).suspects.is_empty()
}

test "a rare word that keeps coming back isn't taken for a made-up one" {
  words = each(8, 20)  // With 20, the word is collapsed too.
  summary = summarize(40, (request, server) => {
    if request < words {
      word = "{Char(u8(97 + request))}word"
      return if server is :first_old { "<'{word}': 1>" } else { "<>" }
    }

    is_lost = request == 31 and server is :new
    if 30 <= request <= 31 and not is_lost { "<'coupon': 1>" } else { "<>" }
  })

  findings = summary.report().suspects.filter(finding => finding.aspect is :presence)
  expect findings.flat_map(finding => finding.samples).map(sample => sample.path) == ["$.coupon"]
}

test "keys that are declared interchangeable share their noise" {
  summary = summarize(10, (request, server) => {
    "<'ann': {server is :first_old and request == 1}, 'bo': {server is :new and request == 2}>"
  })

  expect suspects(summary) == ["$.bo value always_agreed"]
  report = summary.report(Options { interchangeable: ["$.*"] })
  expect report.suspects.is_empty() and sites(report.noise) == ["$.* value"]
}

test "a name that was seen once is judged with the others" {
  is_same_name = each(false, true)
  summary = summarize(100, (request, server) => {
    is_odd = if server is :new { request < 8 } else { request == 50 }
    id = if is_same_name and request < 8 { 0 } else { request }
    "[<'id': {id}, 'c': {if is_odd { Int(server) + 1 } else { 1 }}>]"
  }, by_id)

  if is_same_name {
    expect suspects(summary) == ["$[].c value agreed_for_key"]
    expect only(summary.report().suspects).score == 8.0.sqrt()
  } else {
    expect suspects(summary).is_empty()
  }
}

test "a name has a history once two requests had it, and not once two lists did" {
  (again_in, is_in_both) = (each(0, 1), each(false, true))
  identities = [Identity.new("$", "id"), Identity.new("$[].lines", "sku")]
  summary = summarize(2, (request, server) => {
    orders = [0, 1].map(order => {
      a = "<'sku': 'a', 'qty': {Int(server is :second_old)}>"
      b = "<'sku': 'b', 'qty': {Int(server is :new)}>"
      has_b = request == 0 or (request == again_in and (order == 0 or is_in_both))
      "<'id': {2 * request + order}, 'lines': [{a}{if has_b { ", {b}" } else { "" }}]>"
    })

    "[{orders.join(",")}]"
  }, identities)

  expect suspects(Summary.from_json(summary.to_json()))
    == if again_in == 1 { ["$[].lines[].qty value agreed_for_key"] } else { [] }
}

test "a key has a history once two named items had it, even in one request" {
  is_named = each(false, true)
  identities: List<Identity> = if is_named { by_id } else { [] }
  summary = summarize(100, (request, server) => {
    by = "'by': <'u{request}': {1 + Int(request % 3 == Int(server))}>"
    "[<'id': 1, {by}>, <'id': 2, {by}>]"
  }, identities)

  if is_named {
    expect suspects(summary) == ["$[].by.* value agreed_for_key"] and listed(summary).size == 66
  } else {
    expect suspects(summary) == []
  }
}

// Twice, the first old copy and the new version have something that the old copies never both have.
fn has_extra(request: Int, server: Server) -> Bool { request < 2 and server is not :second_old }

fn item(id: Int, server: Server) -> Text { "<'id': {id}, 'at': {Int(server) + 1}>" }

fn items(request: Int, server: Server) -> List<Text> {
  if has_extra(request, server) { [item(1, server), item(2, server)] } else { [item(1, server)] }
}

fn of_items(count: Int, reply: fn(Int, Server) -> List<Text>, first_request: Int = 0) -> Summary {
  summarize(
    count,
    (request, server) => "[{reply(request, server).join(",")}]",
    by_id,
    first_request: first_request,
  )
}

fn expect_only_noise(summary: Summary, path: Str) {
  expect suspects(summary) == []
  finding = only(summary.report().noise.filter(each => each.path == path))
  expect finding.aspect is :value
  expect (finding.seen, finding.counts.old_differed, finding.counts.new_differed) == (102, 100, 102)
}

test "what an item holds is judged with the others, if the old copies never both had it" {
  expect_only_noise(of_items(100, items), "$[].at")
}

test "so is what a collapsed key holds" {
  summary = summarize(100, (request, server) => {
    held = "<'at': {Int(server) + 1}>"
    "<'u{request % 10}': {held}{if has_extra(request, server) { ", 'u77': {held}" } else { "" }}>"
  })

  expect_only_noise(summary, "$.*.at")
}

test "but a word that isn't made up keeps its history" {
  summary = summarize(100, (request, server) => {
    held = "<'at': {Int(server) + 1}>"
    extra = if has_extra(request, server) { ", 'zebra': {held}" } else { "" }
    "<'{Char(u8(97 + request % 20))}': {held}{extra}>"
  })

  expect suspects(summary) == ["$.*.at value agreed_for_key"]
  finding = only(summary.report().suspects)
  expect finding.score == 0.0
  expect finding.samples.map(sample => "{sample.request} {sample.path}")
    == ["r000 $.zebra.at", "r001 $.zebra.at"]
}

fn agreeing_once(request: Int, server: Server) -> List<Text> {
  if request == 2 { [item(1, server), item(2, :first_old)] } else { items(request, server) }
}

test "one request in which both had the item is enough, even in another batch" {
  summary = of_items(100, agreeing_once)
  expect suspects(summary) == ["$[].at value agreed_for_key"]
  expect listed(summary) == ["$[=2].at 2"]

  batches = [(0, 2), (2, 1), (3, 97)].map(((first, count)) => of_items(count, agreeing_once, first))
  expect saved_and_merged(batches, [0, 2, 1]).report() == summary.report()
}

test "a path on which the old copies never disagreed is still a suspect" {
  summary = of_items(100, (request, server) => {
    items(request, server).map(each => {
      each.replace(">", ", 'cents': {if each == item(2, :new) { 6 } else { 5 }}>")
    })
  })

  expect suspects(summary) == ["$[].cents value always_agreed"]
}

test "an item's presence is still judged by itself" {
  summary = of_items(100, (request, server) => {
    is_added = request >= 98 and server is :new
    if is_added { [item(1, server), item(3, server)] } else { items(request, server) }
  })

  expect suspects(summary) == ["$[] presence agreed_for_key"]
  expect listed(summary) == ["$[=3] 2"]
}

// Twice, the second old copy lacked item 2, and the new version differed from the first on it.
const saved_earlier = `{"requests":2,"paths":{`
  + `"$":{"seen":{"requests":2,"as_object":0},"tallies":[]},`
  + `"$[=1]":{"seen":{"requests":2,"as_object":2},"tallies":[]},`
  + `"$[=2]":{"seen":{"requests":2,"as_object":2},"tallies":[["presence",`
  + `{"counts":{"old_differed":2,"second_old_stood_out":2},"crowding":2}]]},`
  + `"$[=1].at":{"seen":{"requests":2},"tallies":[["value",{"counts":{"old_differed":2}}]]},`
  + `"$[=2].at":{"seen":{"requests":2},"tallies":[["value",{"counts":{"new_differed":2}}]]}}}`

test "in an earlier saved summary, both old copies had every name" {
  var summary = Summary.from_json(saved_earlier)
  expect suspects(summary) == ["$[].at value agreed_for_key"]
  summary.merge(of_items(100, items))
  expect listed(Summary.from_json(summary.to_json())) == ["$[=2].at 4"]
}

test "a key or name that both old copies had under one parent has a history under the others" {
  (shape, expected) = each(
    ("<'jobN': <'hostK': V>>", "$.*.*"),
    ("[<'id': N, 'hosts': [<'id': K, 'up': V>]>]", "$[].hosts[].up"),
  )

  identities = [Identity.new("$", "id"), Identity.new("$[].hosts", "id")]
  summary = summarize(20, (request, server) => {
    if request == 5 and server is :second_old { return "Bad gateway" }
    sent = if request % 5 == 0 and request != 5 { 1 } else { Int(server) + 1 }
    shape.replace("N", "{request}").replace("K", "{request % 5}").replace("V", "{sent}")
  }, identities)

  expect suspects(summary) == ["{expected} value agreed_for_key"]
}

test "a value that always varies is no suspect, whichever requests the old copies fail" (
  seed: Int,
) {
  var rng = random.new(seed)
  shapes: List<Text> = [
    "[<'id': K, 'at': V>]",
    "[<'id': K, 'times': [V]>]",
    "[<'id': K, 'by': <'uK': V>>]",
    "<'uK': V>",
    "<'uK': <'at': V>>",
    "<'uK': [<'id': K, 'at': V>]>",
  ]

  // The first requests have ids of their own, so that keys are collapsed, and none of them fails.
  asked = List.filled_by(30, at => if at < 4 { Int(at) } else { rng.below(30) })
  failing = List.filled_by(30, at => if at < 4 or rng.chance(0.6) { -1 } else { rng.below(2) })
  shape = shapes[rng.below(shapes.size)]
  identities = [Identity.new("$", "id"), Identity.new("$.*", "id")]
  summary = summarize(30, (request, server) => {
    if failing[request] == Int(server) { return "Bad gateway" }
    shape.replace("K", "{asked[request]}").replace("V", "{Int(server) + 1}")
  }, identities)

  expect suspects(summary) == []
}
