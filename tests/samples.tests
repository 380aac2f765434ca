// Which requests a finding quotes, and in what order.

import random
import shadow { Identity, Options, Report, Summary, Triple }
import ./helpers { Server, by_id, only, summarize }

fn with_headers(headers: fn(Int, Server) -> List<(Text, Text)>) -> Summary {
  identities = [Identity.new("$.h", "name")]
  summarize(100, (request, server) => {
    items = headers(request, server).map(((name, value)) => "<'name': '{name}', 'value': {value}>")
    "<'h': [{items.join(",")}]>"
  }, identities)
}

fn samples_of_values(report: Report) -> List<Text> {
  finding = only(report.suspects)
  expect finding.path == "$.h[].value" and finding.aspect is :value
  expect finding.verdict is :beyond_noise
  finding.samples.map(sample => "{sample.request} {sample.path}")
}

test "samples show where the new version was the odd one out, before plain noise" {
  summary = with_headers((request, server) => {
    cookie: Text = if server is :new and request >= 90 { "'b'" } else { "'a'" }
    [
      ("Date", "'date {request} {server.name}'"),
      ("Set-Cookie", "'session {request} {server.name}'"),
      ("Set-Cookie", cookie),
    ]
  })

  expect samples_of_values(summary.report()) == [
    `r090 $.h[="Set-Cookie"].value`,
    `r091 $.h[="Set-Cookie"].value`,
    `r092 $.h[="Set-Cookie"].value`,
  ]
}

test "a name on which the old copies always agreed is shown first, muted or not" {
  summary = with_headers((request, server) => {
    took = if request < 10 { [20, 21, 20][Int(server)] } else { [20, 20, 5][Int(server)] }
    var headers = List.filled_by(6, at => ("T{at}", "{took}"))
    headers.push(("Cache", if server is :new and request == 50 { "'public'" } else { "'private'" }))
    headers
  })

  muted: List<Text> = if each(false, true) { ["$.h[].value"] } else { [] }
  expect samples_of_values(summary.report(Options { muted }))
    == [`r050 $.h[="Cache"].value`, `r010 $.h[="T0"].value`, `r011 $.h[="T0"].value`]
}

test "a request that one old copy failed is a sample in which the old copies agreed" {
  summary = summarize(3, (request, server) => {
    if request == 1 and server is :second_old { return "Bad gateway" }
    "<'n': {if request == 0 { Int(server) + 1 } else { 1 + Int(server is :new) }}>"
  })

  report = summary.report()
  expect report.suspects.is_empty()
  finding = only(report.noise.filter(each => each.path == "$.n"))
  expect finding.aspect is :value
  expect (finding.seen, finding.counts.old_differed, finding.counts.new_differed) == (3, 1, 3)
  expect finding.samples.map(sample => "{sample.request} {sample.old_copies_agreed}")
    == ["r002 true", "r001 true", "r000 false"]
}

test "samples that tie go by their requests' text, and not by when they came" {
  var summary = Summary.new()
  for request in 8..13 {
    summary.add(Triple { request: "{request}", first_old: "1", second_old: "1", new: "2" })
  }

  expect summary.report().suspects[0].samples.map(sample => sample.request) == ["10", "11", "12"]
}

test "a one-sided finding's samples are in that order too, even once they're saved" {
  summary = summarize(9, (request, server) => {
    at = if server is :new { 0 } else { Int(server) + 1 }
    "[<'id': 1, 'at': {at}>, <'id': 2, 'at': {7 + Int(server is :new and request == 5)}>]"
  })

  finding = Summary.from_json(summary.to_json()).report().suspects[0]
  expect finding.verdict is :one_sided
  expect finding.samples.map(sample => sample.request) == ["r005", "r000", "r001"]
}

// The two values that each server sent under one name in one request, if it had the name.
type Sent { request: Int, name: Int, values: List<[Int; 2]?> }

fn Sent.distance(self, a: Server, b: Server) -> Int {
  (some(x), some(y)) = (@values[Int(a)], @values[Int(b)]) else return 0
  Int(x[0] != y[0]) + Int(x[1] != y[1])
}

fn Sent.between_old(self) -> Int { @distance(:first_old, :second_old) }

fn Sent.to_new(self) -> [Int; 2] { [@distance(:first_old, :new), @distance(:second_old, :new)] }

fn Sent.new_differed(self) -> Bool { @to_new().count(each => each > 0) > Int(@between_old() > 0) }

fn Sent.is_new_odd(self) -> Bool { @to_new().all(each => each > @between_old()) }

fn has_steady_history(batch: [Sent], name: Int) -> Bool {
  history = batch.filter(sent => sent.name == name and sent.values.any(each => each is not none))
  history.size > 1
    and history.any(sent => sent.values[0] is not none and sent.values[1] is not none)
    and history.all(sent => sent.between_old() == 0)
}

fn draw_name(name: Int, requests: Size, edit rng: random.Rng) -> List<Sent> {
  (noise, fault) = ([0.0, 0.2, 1.0][rng.below(3)], [0.05, 0.5, 1.0][rng.below(3)])
  loss = [0.0, 0.0, 0.6][rng.below(3)]
  List.filled_by(requests, request => {
    values: List<[Int; 2]?> = [noise, noise, fault].map(chance => {
      if rng.chance(loss) { return none }
      [draw_value(chance, edit rng), draw_value(chance / 2.0, edit rng)]
    })

    Sent { request, name, values }
  })
}

fn draw_value(chance: F64, edit rng: random.Rng) -> Int {
  if rng.chance(chance) { 2 + rng.below(9) } else { 1 }
}

test "samples are the clearest cases of a finding, each from another request" (seed: Int) {
  var rng = random.new(seed)
  (requests, names) = (1 + rng.below(10), 1 + rng.below(4))
  batch = List.filled_by(names, name => draw_name(name, requests, edit rng)).flat_map(each => each)
  summary = summarize(requests, (request, server) => {
    items = batch.filter(sent => sent.request == request).filter_map(sent => {
      [a, b] = try sent.values[Int(server)]
      "<'id': {sent.name}, 'v': [<'id': 0, 'n': {a}>, <'id': 1, 'n': {b}>]>"
    })

    "[{items.join(",")}]"
  }, by_id)

  is_steady = List.filled_by(names, name => has_steady_history(batch, name))
  for threshold in [0.1, 100.0] {
    report = summary.report(Options { threshold })
    findings = report.suspects + report.noise
    finding = findings.first_where(each => each.path == "$[].v[].n") else continue
    cases = batch.filter(sent => {
      sent.new_differed() and match finding.verdict {
        :agreed_for_key => is_steady[sent.name]
        :beyond_noise_for_key => finding.items.any(item => item.path == "$[={sent.name}].v[].n")
        else => true
      }
    })

    ranked = cases.sorted_by(sent => {
      is_first = finding.verdict is :beyond_noise and is_steady[sent.name]
      (not is_first, sent.between_old() > 0, not sent.is_new_odd(), sent.request, sent.name)
    })

    var expected = Map<Text, Text>()
    for sent in ranked {
      _ = expected.get_or_insert("r{sent.request.zero_pad(3)}", "$[={sent.name}].v[].n")
    }

    expect finding.samples.map(sample => (sample.request, sample.path))
      == expected.map((request, path) => (request, path)).first_items(3)
  }
}
