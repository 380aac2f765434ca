import shadow { BadSummary, Identity, Options, Summary }
import ./helpers { by_id, summarize }

fn unused(identities: [Identity], reply: Text, interchangeable: List<Text> = []) -> List<Text> {
  summary = summarize(2, (_, _) => reply, identities)
  summary.report(Options { interchangeable }).unused.map(each => "{each}")
}

test "an identity is unused if its list has no item with a name" {
  reply = each("[<'id': null, 'x': 1>]", "[]", "[1]", "<'id': 1>", "[[<'id': 1>]]")
  expect unused([Identity.new("$", "id")], reply) == ["$ by id"]
}

test "an identity that always loses to an earlier one is unused, unless it's the same one" {
  (by_a, by_b) = (Identity.new("$", "a"), Identity.new("$", "b"))
  expect unused([by_a, by_b, by_a, by_b], "[<'a': 1, 'b': 1>]") == ["$ by b"]
}

test "one item, in one reply of one batch, is enough to use an identity" {
  identities = [Identity.new("$.*[].parts", "id")]
  holder = each(0..3)
  var summary = summarize(1, (_, _) => "<>", identities)
  summary.merge(
    summarize(1, (_, server) => {
      if Int(server) == holder { "<'a': [0, <'parts': [0, <'id': 1>]>]>" } else { "<>" }
    }, identities)
  )

  expect summary.report().unused.is_empty()
}

test "an interchangeable path is unused unless it stands for some keys or items" {
  declared: List<Text> = ["$.list[]", "$.user[]", "$.list.*", "$.user.*", "$.user", "$.list.*"]
  expect unused([], "<'list': [1], 'user': <'a': 1>>", declared)
    == ["$.list.*", "$.user", "$.user[]"]
}

test "a muted path is unused unless a report could show it" {
  summary = summarize(8, (request, _) => "<'list': [], 'users': <'u{request}': <'n': 1>>>")
  used: List<Text> = ["$", "$.list", "$.users", "$.users.*", "$.users.*.n"]
  idle: List<Text> = ["", "$.", "$.*", "$.list[]", "$.user", "$.users.*.n.m", "$.users.u1", "users"]
  expect summary.report(Options { muted: used + idle }).unused.map(each => each.path) == idle
}

test "an unused muted path is listed once, in order among the others" {
  summary = summarize(1, (_, _) => "1", [Identity.new("$.b", "id")])
  options = Options { interchangeable: ["$.d[]", "$.a.*"], muted: ["$.c", "$.d[]", "$.a", "$.c"] }
  expect summary.report(options).unused.map(each => "{each}")
    == ["$.a", "$.a.*", "$.b by id", "$.c", "$.d[]"]
}

test "what's unused is printed last, in order as text, and can't forge a line" {
  summary = summarize(1, (_, _) => "1", [Identity.new("$.c", "id"), Identity.new("$.a", "id")])
  expect "{summary.report(Options { interchangeable: ["$.b\n.*"] })}" == """
    0 suspects in 1 request

    Unused
       $.a by id
       $.b�.*
       $.c by id

    """
}

test "a summary whose counts for an identity are impossible is refused" {
  saved = summarize(1, (_, _) => "1", by_id).to_json()
  bad = each(
    `"given":2,"used":0`,
    `"given":0,"used":0`,
    `"given":1,"used":2`,
    `"given":1,"used":0}],[{"path":"$","field":"id"},{"given":1,"used":1`,
  )

  expect Summary.from_json(saved.replace(`"given":1,"used":0`, bad)) fails BadSummary {
    reason: "the counts for an identity are impossible",
  }
}
