import shadow { BadIdentity, Finding, Identity, Options, Summary, Triple }
import ./helpers { sites, summarize_by, suspects }

fn only_suspect(summary: Summary) -> Finding {
  [finding] = summary.report().suspects else panic("not one suspect in {summary.report()}")
  finding
}

fn is_root_of(score: F64, square: F64) -> Bool { (score - square.sqrt()).abs() < 1e-9 }

// One request in which the old copies agree, with `$` by `id`.
fn changed(old: Text, new: Text) -> Summary {
  summarize_by([Identity.new("$", "id")], 1, (_, server) => if server is :new { new } else { old })
}

fn differences(old: Text, new: Text) -> Text {
  report = changed(old, new).report()
  sites(report.suspects + report.noise).join(", ")
}

test "an identity that isn't well formed is refused before it can be given" {
  expect Identity.new("headers[", "name") fails BadIdentity { path: "headers[", field: "name", .. }
}

test "a row number called id doesn't hide a changed price" {
  summary = summarize_by([Identity.new("$", "product.id")], 10, (request, server) => {
    a = "'product': <'id': 'a'>, 'cents': 100"
    b = "'product': <'id': 'b'>, 'cents': {200 + Int(server is :new and request < 2)}"
    (first, second) = if server is :second_old { (b, a) } else { (a, b) }
    "[<'id': 0, {first}>, <'id': 1, {second}>]"
  })

  expect suspects(summary) == ["$[].cents value always_agreed"]
  expect is_root_of(only_suspect(summary).score, 2.0)
  expect sites(summary.report().noise) == ["$ order", "$[].id value"]
}

test "names are compared by value" { expect differences("[<'id': 1>]", "[<'id': 1.0>]") == "" }

test "nameless items are paired among themselves, by the guess" {
  expect suspects(changed("[<'id': null, 'x': 1>]", "[<'id': null, 'x': 2>]"))
    == ["$[].x value always_agreed"]
  expect differences("[<'id': 1, 'x': 1>, <'x': 2>]", "[<'id': 1, 'x': 2>, <'x': 1>]")
    == "$[].x value"
  expect differences("[<'id': 1>, <'sku': 1>, <'sku': 2>]", "[<'id': 1>, <'sku': 1>, <'sku': 3>]")
    == "$[?].sku value"
}

test "order is judged among the items that both lists have, named or not" {
  expect differences("[<'id': 1>, <'id': 2>]", "[<'id': 2>, <'id': 1>]") == "$ order"
  expect differences("[7, <'id': 1>]", "[<'id': 1>, 7]") == "$ order"
  expect differences("[7, <'id': 1>]", "[<'id': 1>, 8]") == "$[] value"
}

test "items with a repeated name are paired by the guess, but are never strangers" {
  old = "[<'id': 1, 'sku': 1>, <'id': 1, 'sku': 2>]"
  expect differences(old, "[<'id': 1, 'sku': 2>, <'id': 1, 'sku': 1>]") == "$ order"
  expect differences(old, "[<'id': 1, 'sku': 3>, <'id': 1, 'sku': 1>]") == "$[].sku value"
}

test "the first identity that matches a list decides, whatever the route" {
  (first, second, expected) =
    each(("a", "b", "GET /x $.l[].b value"), ("b", "a", "GET /x $.l[].a value"))
  old = `{"l": [{"a": 1, "b": 1}, {"a": 2, "b": 2}]}`
  var summary = Summary.new()
  summary.add(Triple {
    request: "r",
    route: "GET /x",
    first_old: old,
    second_old: old,
    new: `{"l": [{"a": 1, "b": 2}, {"a": 2, "b": 1}]}`,
    identities: [Identity.new("$.*", first), Identity.new("$.l", second)],
  })

  expect sites(summary.report().suspects.filter(each => each.aspect is :value)) == [expected]
}
