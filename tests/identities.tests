import shadow { BadIdentity, Finding, Identity, OneSided, Options, Report, Summary, Unused }
import ./helpers {
  Server, by_id, changed, listed, only, orders_of_three, saved_and_merged, sites, summarize,
  suspects,
}

fn differences(old: Text, new: Text) -> Text {
  report = changed(old, new, by_id).report()
  sites(report.suspects + report.noise).join(", ")
}

test "an identity that isn't well formed is refused before it can be given" {
  expect Identity.new("headers[", "name") fails BadIdentity { path: "headers[", field: "name", .. }
}

test "a row number called id doesn't hide a changed price" {
  identities = [Identity.new("$", "product.id")]
  summary = summarize(10, (request, server) => {
    a = "'product': <'id': 'a'>, 'cents': 100"
    b = "'product': <'id': 'b'>, 'cents': {200 + Int(server is :new and request < 2)}"
    (first, second) = if server is :second_old { (b, a) } else { (a, b) }
    "[<'id': 0, {first}>, <'id': 1, {second}>]"
  }, identities)

  expect suspects(summary) == ["$[].cents value always_agreed"]
  expect only(summary.report().suspects).score == 2.0.sqrt()
  expect sites(summary.report().noise) == ["$ order", "$[].id value"]
}

test "names are compared by value" { expect differences("[<'id': 1>]", "[<'id': 1.0>]") == "" }

test "nameless items are paired among themselves, by the guess" {
  summary = changed("[<'id': null, 'x': 1>]", "[<'id': null, 'x': 2>]", by_id)
  expect suspects(summary) == ["$[].x value always_agreed"]
  expect summary.report().unused == [Unused { path: "$", field: "id" }]

  expect differences("[<'id': 1, 'x': 1>, <'x': 2>]", "[<'id': 1, 'x': 2>, <'x': 1>]")
    == "$[].x value"
  expect differences("[<'id': 1>, <'sku': 1>, <'sku': 2>]", "[<'id': 1>, <'sku': 1>, <'sku': 3>]")
    == "$[?].sku value"
}

test "order is judged among the items that both lists have, named or not" {
  expect differences("[<'id': 1>, <'id': 2>]", "[<'id': 2>, <'id': 1>]") == "$ order"
  expect differences("[7, <'id': 1>]", "[<'id': 1>, 7]") == "$ order"
  expect differences("[7, <'id': 1>]", "[<'id': 1>, 8]") == "$[] value"
}

test "items with a repeated name are paired by the guess, but are never strangers" {
  old = "[<'id': 1, 'sku': 1>, <'id': 1, 'sku': 2>]"
  expect differences(old, "[<'id': 1, 'sku': 2>, <'id': 1, 'sku': 1>]") == "$ order"
  expect differences(old, "[<'id': 1, 'sku': 3>, <'id': 1, 'sku': 1>]") == "$[].sku value"
}

test "the first identity that matches a list decides, whatever the route" {
  (first, second, expected) =
    each(("a", "b", "GET /x $.l[].b value"), ("b", "a", "GET /x $.l[].a value"))
  old = "<'l': [<'a': 1, 'b': 1>, <'a': 2, 'b': 2>]>"
  new = "<'l': [<'a': 1, 'b': 2>, <'a': 2, 'b': 1>]>"
  identities = [Identity.new("$.*", first), Identity.new("$.l", second)]
  summary = changed(old, new, identities, "GET /x")
  expect sites(summary.report().suspects.filter(each => each.aspect is :value)) == [expected]
}

const by_header_name: List<Identity> = [Identity.new("$.headers", "name")]

fn headers(date: Str, cache_control: Str) -> Text {
  "<'headers': [<'name': 'Date', 'value': '{date}'>,"
    + " <'name': 'Cache-Control', 'value': '{cache_control}'>]>"
}

// The date always varies, and the new version says "public" from request 92 on.
fn goes_public(request: Int, server: Server) -> Text {
  headers("{Int(server) + 1}", if server is :new and request >= 92 { "public" } else { "private" })
}

test "a noisy header doesn't hide a changed one" {
  summary = summarize(100, goes_public, by_header_name)
  expect suspects(summary) == ["$.headers[].value value agreed_for_key"]

  finding = only(summary.report().suspects)
  expect finding.score == 8.0.sqrt()
  expect (finding.seen, finding.counts.old_differed, finding.counts.new_differed) == (200, 100, 108)
  expect finding.samples.map(sample => sample.request) == ["r092", "r093", "r094"]
  expect finding.samples.all(sample => sample.path == `$.headers[="Cache-Control"].value`)
  expect listed(summary) == [`$.headers[="Cache-Control"].value 8`]

  expect summary.report(Options { interchangeable: ["$.headers[]"] }).suspects.is_empty()
  expect suspects(summarize(100, goes_public)).is_empty()
}

test "one header's blanks don't excuse another's" {
  summary = summarize(100, (request, server) => {
    date = "{Int(server) + 1}"
    headers(
      if server is :new and request < 9 { "" } else { date },
      if server is :first_old and 9 <= request < 18 { "" } else { date },
    )
  }, by_header_name)

  expect suspects(summary) == ["$.headers[].value value one_sided"]
  finding = only(summary.report().suspects)
  expect finding.one_sided == OneSided { direction: :blank, new_alone: 9, old_alone: 0 }
  expect finding.score == 3.0
  expect listed(summary) == [`$.headers[="Date"].value 100`]
}

test "a suspect lists an item that's only one-sided, and is otherwise the same" {
  found = ["3", ""].map(odd_date => {
    summary = summarize(100, (request, server) => {
      headers(
        if server is :new and request < 9 { odd_date } else { "{Int(server) + 1}" },
        if server is :new and request == 50 { "public" } else { "private" },
      )
    }, by_header_name)

    only(summary.report().suspects)
  })

  (plain, with_blanks) = (found[0], found[1])
  expect plain.verdict is :agreed_for_key
  expect Finding { ..with_blanks, items: plain.items } == plain
  expect plain.items.map(item => item.path) == [`$.headers[="Cache-Control"].value`]
  expect with_blanks.items.map(item => item.path)
    == [`$.headers[="Date"].value`, `$.headers[="Cache-Control"].value`]
}

test "a list inside a named item has names of its own" {
  identities = [
    Identity.new("$.shops.*.orders", "id"),
    Identity.new("$.shops.*.orders[].lines", "sku"),
  ]
  summary = summarize(2, (_, server) => {
    (a, b) = (1 + Int(server is :second_old), 1 + Int(server is :new))
    lines = "[<'sku': 'a', 'qty': {a}>, <'sku': 'b', 'qty': {b}>]"
    "<'shops': <'north': <'orders': [<'id': 7, 'lines': {lines}>]>>>"
  }, identities)

  expect suspects(summary) == ["$.shops.north.orders[].lines[].qty value agreed_for_key"]
  expect listed(summary) == [`$.shops.north.orders[=7].lines[="b"].qty 2`]
}

test "noise that was counted without an identity doesn't excuse a named item" {
  var summary = Summary.from_json(summarize(90, goes_public).to_json())
  summary.merge(summarize(10, goes_public, by_header_name, first_request: 90))
  expect suspects(summary) == ["$.headers[].value value agreed_for_key"]
  expect only(summary.report().suspects).seen == 90 + 2 * 10
}

// Items 1 and 2 stay among ads that vary, but the new version loses item 1 twice.
fn among_ads(request: Int, server: Server) -> Text {
  var ids: List<Int> = if server is :second_old { [1, 2, 91, 92] } else { [1, 2, 90] }
  if server is :new and request < 2 { ids.retain(id => id != 1) }
  "[{ids.map(id => "<'id': {id}>").join(",")}]"
}

test "an item can't vanish among others that come and go" {
  summary = summarize(20, among_ads, by_id)
  expect suspects(summary) == ["$[] presence agreed_for_key"]
  expect only(summary.report().suspects).score == 2.0.sqrt()
  expect "{summary.report()}".contains(`r000 at $[=1]: {"id":1} -> absent`)
  expect listed(summary) == ["$[=1] 2"]
  expect suspects(summarize(20, among_ads)).is_empty()
}

test "items that are left over differ in presence, and are compared with each other" {
  (old, new, aspect) = each(
    ("[<'id': 1>]", "[<'id': '1'>]", "json_type"),
    ("[<'id': 1>, <'id': 1>, <'id': 2>]", "[<'id': 1>, <'id': 2>, <'id': 2>]", "value"),
  )

  expect differences(old, new) == "$[?].id {aspect}, $[] presence"
  report = changed(old, new, by_id).report()
  finding = try report.suspects.first_where(each => each.aspect is :presence)
  expect finding.verdict == :always_agreed and finding.counts.new_differed == 2
}

test "having no item with a name is its blank, and having fewer isn't" {
  in_new = each(0, 1)
  summary =
    summarize(9, (_, server) => "[0{", <'id': 1>".repeat([2, 5, in_new][Int(server)])}]", by_id)

  expect summary.report().suspects.map(finding => finding.one_sided)
    == if in_new == 0 { [OneSided { direction: :blank, new_alone: 9, old_alone: 0 }] } else { [] }
}

test "a one-sided item is listed beside one with another verdict" {
  summary = summarize(100, (request, server) => {
    if server is :new and request < 9 {
      headers("", "private")
    } else {
      goes_public(request, server)
    }
  }, by_header_name)

  expect suspects(summary) == ["$.headers[].value value agreed_for_key"]
  expect only(summary.report().suspects).score == 8.0.sqrt()
  expect listed(summary) == [`$.headers[="Date"].value 100`, `$.headers[="Cache-Control"].value 8`]
}

test "neither a name that was seen once nor a key is listed" {
  expect listed(changed("[<'id': 1, 'x': 1>]", "[<'id': 1, 'x': 2>]", by_id)).is_empty()

  summary = summarize(8, (request, server) => {
    "<'u{request % 4}': {1 + Int(server is :new)}>"
  }, route: "[=1]")

  expect listed(summary).is_empty()
}

test "saved batches merge in any order to the same findings, and the same unused" {
  identities = [Identity.new("$.headers", "name"), Identity.new("$.header", "name")]
  batches = [
    summarize(95, goes_public, identities),
    summarize(5, goes_public, identities, first_request: 95),
    summarize(1, (_, _) => "<>", identities, first_request: 100),
  ]

  merged = saved_and_merged(batches, orders_of_three[each(0..6)])
  expect merged.report(Options { interchangeable: ["$.user.*"] }) == Report {
    ..summarize(100, goes_public, identities[..1]).report(),
    requests: 101,
    unused: [Unused { path: "$.header", field: "name" }, Unused { path: "$.user.*" }],
  }
}
