// Keys and names that the old copies never both had.

import random
import shadow { Identity, Summary }
import ./helpers { Server, by_id, listed, only, saved_and_merged, summarize, suspects }

fn has_extra(request: Int, server: Server) -> Bool { request < 2 and server is not :second_old }

fn item(id: Int, server: Server) -> Text { "<'id': {id}, 'at': {Int(server) + 1}>" }

fn items(request: Int, server: Server) -> List<Text> {
  if has_extra(request, server) { [item(1, server), item(2, server)] } else { [item(1, server)] }
}

fn of_items(count: Int, reply: fn(Int, Server) -> List<Text>, first_request: Int = 0) -> Summary {
  summarize(
    count,
    (request, server) => "[{reply(request, server).join(",")}]",
    by_id,
    first_request: first_request,
  )
}

fn expect_only_noise(summary: Summary, path: Str) {
  expect suspects(summary) == []
  finding = only(summary.report().noise.filter(each => each.path == path))
  expect finding.aspect is :value
  expect (finding.seen, finding.counts.old_differed, finding.counts.new_differed) == (102, 100, 102)
}

test "what an item holds is judged with the others, if the old copies never both had it" {
  expect_only_noise(of_items(100, items), "$[].at")
}

test "so is what a collapsed key holds" {
  summary = summarize(100, (request, server) => {
    held = "<'at': {Int(server) + 1}>"
    "<'u{request % 10}': {held}{if has_extra(request, server) { ", 'u77': {held}" } else { "" }}>"
  })

  expect_only_noise(summary, "$.*.at")
}

fn agreeing_once(request: Int, server: Server) -> List<Text> {
  if request == 2 { [item(1, server), item(2, :first_old)] } else { items(request, server) }
}

test "one request in which both had the item is enough, even in another batch" {
  summary = of_items(100, agreeing_once)
  expect suspects(summary) == ["$[].at value agreed_for_key"]
  expect listed(summary) == ["$[=2].at 2"]

  batches = [(0, 2), (2, 1), (3, 97)].map(((first, count)) => of_items(count, agreeing_once, first))
  expect saved_and_merged(batches, [0, 2, 1]).report() == summary.report()
}

test "a path on which the old copies never disagreed is still a suspect" {
  summary = of_items(100, (request, server) => {
    items(request, server).map(each => {
      each.replace(">", ", 'cents': {if each == item(2, :new) { 6 } else { 5 }}>")
    })
  })

  expect suspects(summary) == ["$[].cents value always_agreed"]
}

test "an item's presence is still judged by itself" {
  summary = of_items(100, (request, server) => {
    is_added = request >= 98 and server is :new
    if is_added { [item(1, server), item(3, server)] } else { items(request, server) }
  })

  expect suspects(summary) == ["$[] presence agreed_for_key"]
  expect listed(summary) == ["$[=3] 2"]
}

// Twice, the second old copy lacked item 2, and the new version differed from the first on it.
const saved_earlier = `{"requests":2,"paths":{`
  + `"$":{"seen":{"requests":2,"as_object":0},"tallies":[]},`
  + `"$[=1]":{"seen":{"requests":2,"as_object":2},"tallies":[]},`
  + `"$[=2]":{"seen":{"requests":2,"as_object":2},"tallies":[["presence",`
  + `{"counts":{"old_differed":2,"second_old_stood_out":2},"crowding":2}]]},`
  + `"$[=1].at":{"seen":{"requests":2},"tallies":[["value",{"counts":{"old_differed":2}}]]},`
  + `"$[=2].at":{"seen":{"requests":2},"tallies":[["value",{"counts":{"new_differed":2}}]]}}}`

test "in an earlier saved summary, both old copies had every name" {
  var summary = Summary.from_json(saved_earlier)
  expect suspects(summary) == ["$[].at value agreed_for_key"]
  summary.merge(of_items(100, items))
  expect listed(Summary.from_json(summary.to_json())) == ["$[=2].at 4"]
}

test "a key or name that both old copies had under one parent has a history under the others" {
  (shape, expected) = each(
    ("<'jobN': <'hostK': V>>", "$.*.*"),
    ("[<'id': N, 'hosts': [<'id': K, 'up': V>]>]", "$[].hosts[].up"),
  )

  identities = [Identity.new("$", "id"), Identity.new("$[].hosts", "id")]
  summary = summarize(20, (request, server) => {
    if request == 5 and server is :second_old { return "Bad gateway" }
    sent = if request % 5 == 0 and request != 5 { 1 } else { Int(server) + 1 }
    shape.replace("N", "{request}").replace("K", "{request % 5}").replace("V", "{sent}")
  }, identities)

  expect suspects(summary) == ["{expected} value agreed_for_key"]
}

test "a value that always varies is no suspect, whichever requests the old copies fail" (
  seed: Int,
) {
  var rng = random.new(seed)
  shapes: List<Text> = [
    "[<'id': K, 'at': V>]",
    "[<'id': K, 'times': [V]>]",
    "[<'id': K, 'by': <'uK': V>>]",
    "<'uK': V>",
    "<'uK': <'at': V>>",
    "<'uK': [<'id': K, 'at': V>]>",
  ]

  // The first requests have ids of their own, so that keys are collapsed, and none of them fails.
  asked = List.filled_by(30, at => if at < 4 { Int(at) } else { rng.below(30) })
  failing = List.filled_by(30, at => if at < 4 or rng.chance(0.6) { -1 } else { rng.below(2) })
  shape = shapes[rng.below(shapes.size)]
  identities = [Identity.new("$", "id"), Identity.new("$.*", "id")]
  summary = summarize(30, (request, server) => {
    if failing[request] == Int(server) { return "Bad gateway" }
    shape.replace("K", "{asked[request]}").replace("V", "{Int(server) + 1}")
  }, identities)

  expect suspects(summary) == []
}
