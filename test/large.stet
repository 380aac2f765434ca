// Runs large and awkward inputs through the package, and prints how long each takes.

import random
import shadow { Identity, Options, Summary, Triple }

data WrongSuspects { name: Text, found: List<Text> }

// `reply` is given the request's number, and whether it's answering for the new version.
fn check(
  name: Str,
  requests: Int,
  expected: [Text],
  reply: fn(Int, Bool, edit random.Rng) -> Text,
  identities: [Identity] = [],
  options: Options = Options {},
) {
  start = Clock.monotonic()
  var summary = Summary.new(), rng = random.new(1)
  for request in 0..requests {
    summary.add(Triple {
      request: "{request}",
      first_old: reply(request, false, edit rng),
      second_old: reply(request, false, edit rng),
      new: reply(request, true, edit rng),
      identities,
    })
  }

  found = Summary.from_json(summary.to_json()).report(options).suspects.map(finding => finding.path)
  if found != expected { fail WrongSuspects { name, found } }
  Console.print("{name}: {Clock.monotonic() - start}")
}

fn shuffled(size: Size, edit rng: random.Rng, item: fn(Int, edit random.Rng) -> Text) -> Text {
  var items = List.filled_by(size, at => item(at, edit rng))
  rng.shuffle(edit items)
  "[{items.join(",")}]"
}

fn product(id: Int, is_wrong: Bool, edit rng: random.Rng) -> Text {
  "\{\"id\": {id}, \"cents\": {id % 7 + Int(is_wrong)}, \"ms\": {rng.below(50)}}"
}

fn main() {
  check("10,000 requests of 20 items", 10_000, ["$[].cents"], (request, is_new, edit rng) => {
    shuffled(20, edit rng, (id, edit same) => product(id, is_new and request + id == 0, edit same))
  })

  check("a list of 100,000 items", 1, ["$[].cents"], (_, is_new, edit rng) => {
    shuffled(100_000, edit rng, (id, edit same) => product(id, is_new and id == 5, edit same))
  })

  check("50,000 items with no ids", 1, [], (_, _, edit rng) => {
    shuffled(
      50_000,
      edit rng,
      (at, edit same) => "\{\"kind\": {at % 3}, \"ms\": {same.below(9999)}}",
    )
  })

  check("50,000 requests with made-up keys", 50_000, ["$.?.role"], (request, is_new, edit rng) => {
    "\{\"s{rng.next()}\": \{\"role\": {is_new and request == 5}}}"
  })

  check("20,000 keys that keep coming back", 60_000, ["$.*.n"], (request, is_new, edit rng) => {
    "\{\"u{request % 20_000}\": \{\"at\": {rng.next()}, \"n\": {is_new and request == 5}}}"
  })

  check("2,000 keys at a time that go blank", 10, ["$.*.at"], (request, is_new, edit rng) => {
    members = List.filled_by(2000, key => {
      "\"u{request}-{key}\": \{\"at\": {if is_new { 0 } else { rng.next() }}}"
    })

    "\{{members.join(",")}}"
  })

  check("1,000 levels", 3, ["$" + "[]".repeat(1000)], (_, is_new, _) => {
    "[0,".repeat(1000) + "{Int(is_new)}" + "]".repeat(1000)
  })

  check_named_items()
  check_muting()
}

fn check_named_items() {
  by_id = [Identity.new("$", "id")]
  check("10,000 requests of 20 named items", 10_000, ["$[].cents"], (request, is_new, edit rng) => {
    shuffled(20, edit rng, (id, edit same) => product(id, is_new and request + id == 0, edit same))
  }, by_id)

  check("100,000 names that all break", 2, ["$[].n"], (_, is_new, edit rng) => {
    shuffled(100_000, edit rng, (id, _) => "\{\"id\": {id}, \"n\": {is_new}}")
  }, by_id)

  check("100,000 items with one name", 1, [], (_, _, edit rng) => {
    shuffled(100_000, edit rng, (at, _) => "\{\"id\": 1, \"n\": {at}}")
  }, by_id)

  check("50,000 made-up names in each list", 1, [], (_, _, edit rng) => {
    shuffled(50_000, edit rng, (_, edit same) => "\{\"id\": {same.next()}}")
  }, by_id)

  nested = List.filled_by(500, level => Identity.new("$" + "[].a".repeat(level), "id"))
  check("1,000 levels with names", 2, ["$" + "[].a".repeat(500)], (_, is_new, _) => {
    `[{"id": 1, "a": `.repeat(500) + "{Int(is_new)}" + "}]".repeat(500)
  }, nested)
}

// The old copies differ in the first request, and after that the new version does.
fn varying(request: Int, is_new: Bool, edit rng: random.Rng) -> Text {
  if request == 0 { "{rng.next()}" } else { "{Int(is_new)}" }
}

fn check_muting() {
  muted = List.filled_by(200_000, key => "$.k{key + 1}")
  check(
    "200,000 muted paths and 50,000 suspects",
    3,
    ["$.k0"],
    (request, is_new, edit rng) => {
      members = List.filled_by(50_000, key => "\"k{key}\": {varying(request, is_new, edit rng)}")
      "\{{members.join(",")}}"
    },
    options: Options { threshold: 1.0, muted },
  )

  deepest = Options { threshold: 1.0, muted: ["$" + ".a".repeat(999)] }
  check("1,000 levels with a muted path", 3, [], (request, is_new, edit rng) => {
    members = List.filled_by(100, key => "\"k{key}\": {varying(request, is_new, edit rng)}")
    `{"a": `.repeat(999) + "\{{members.join(",")}" + "}".repeat(1000)
  }, options: deepest)
}
