import shadow { Finding, Options, Report, Summary, Unused }
import ./helpers { Server, by_id, only, saved_and_merged, sites, summarize }

// The old copies vary a little, and the new version is usually faster.
fn took(request: Int, server: Server) -> Int {
  if request < 10 { [20, 21, 20][Int(server)] } else { [20, 20, 5][Int(server)] }
}

fn timed(request: Int, server: Server) -> Text { "<'took_ms': {took(request, server)}>" }

fn muting(summary: Summary, muted: List<Text>) -> Report { summary.report(Options { muted }) }

test "a muted suspect is noise, and keeps its score, counts and samples" {
  summary = summarize(100, timed)
  suspect = only(summary.report().suspects)
  expect suspect.path == "$.took_ms" and suspect.aspect is :value and not suspect.is_muted
  expect suspect.verdict is :beyond_noise and suspect.score == 8.0
  expect suspect.samples.map(sample => sample.request) == ["r010", "r011", "r012"]

  report = muting(summary, ["$.took_ms"])
  expect report.noise == [Finding { ..suspect, verdict: :noise, is_muted: true }]
  expect muting(summary, ["$.took_ms", "$.took_ms"]) == report
  expect "{report}" == """
    0 suspects in 100 requests

    Noise
       $.took_ms (value): seen 100, old differed 10, new differed 90 (muted)

    """
}

test "a muted path covers what's below it, and not a longer key" {
  summary = summarize(100, (request, server) => {
    "<'timing': <'db_ms': {took(request, server)}>, 'timing_ms': {took(request, server)}>"
  })

  report = muting(summary, ["$.timing"])
  expect sites(report.suspects) == ["$.timing_ms value"]
  expect sites(report.noise) == ["$.timing.db_ms value"] and report.noise[0].is_muted
  expect report.unused.is_empty()
}

test "a muted path has its route" {
  var summary = summarize(100, timed, route: "GET /a")
  summary.merge(summarize(100, timed, route: "GET /b"))
  expect sites(muting(summary, ["GET /a $.took_ms"]).suspects) == ["GET /b $.took_ms value"]

  report = muting(summary, ["$.took_ms"])
  expect sites(report.suspects) == ["GET /a $.took_ms value", "GET /b $.took_ms value"]
  expect report.unused == [Unused { path: "$.took_ms" }]
}

fn with_zeros(count: Int) -> Summary {
  summarize(100, (request, server) => {
    "<'at': {if server is :new and request < count { 0 } else { 101 + Int(server) }}>"
  })
}

test "a one-sided suspect that's muted has no direction" {
  summary = with_zeros(9)
  suspect = only(summary.report().suspects)
  expect suspect.path == "$.at" and suspect.aspect is :value
  expect suspect.verdict is :one_sided and suspect.score == 3.0

  report = muting(summary, ["$.at"])
  expect report.suspects.is_empty()
  expect report.noise == [Finding { ..suspect, verdict: :noise, one_sided: none, is_muted: true }]
}

test "what was noise anyway isn't marked" {
  report = muting(with_zeros(0), ["$.at"])
  expect report == with_zeros(0).report()
  expect not only(report.noise).is_muted and report.unused.is_empty()
}

test "named items are muted by their finding's path, and then aren't listed" {
  summary = summarize(100, (request, server) => "[<'id': 1, 'ms': {took(request, server)}>]", by_id)

  report = muting(summary, ["$[].ms"])
  expect report.suspects.is_empty()
  expect only(report.noise).is_muted and only(report.noise).items.is_empty()

  by_name = muting(summary, ["$[=1].ms"])
  suspect = only(by_name.suspects)
  expect suspect.path == "$[].ms" and suspect.aspect is :value and suspect.verdict is :beyond_noise
  expect suspect.items.map(item => "{item.path} {item.new_differed}") == ["$[=1].ms 90"]
  expect by_name.unused == [Unused { path: "$[=1].ms" }]
}

fn priced(request: Int, server: Server) -> Text {
  cents = if server is :new and request == 0 { 349 } else { 350 }
  "<'took_ms': {took(request, server)}, 'ok': true, 'cents': {cents}>"
}

test "muting belongs to one report of merged batches" {
  batches = [0, 50].map(first => summarize(50, priced, first_request: first))
  summary = saved_and_merged(batches, each([0, 1], [1, 0]))
  report = muting(summary, ["$.took_ms", "$.tok_ms", "$.ok"])
  suspect = only(report.suspects)
  expect suspect.path == "$.cents" and suspect.aspect is :value
  expect suspect.verdict is :always_agreed and suspect.score == 1.0
  expect report.unused == [Unused { path: "$.tok_ms" }]
  expect summary.report().suspects.map(finding => finding.path) == ["$.took_ms", "$.cents"]
}

test "muted noise is ranked by its score among the rest" {
  summary = summarize(100, (request, server) => {
    slightly_off = took(if request < 14 { request } else { 0 }, server)
    "<'a': {slightly_off}, 'b': {took(request, server)}, 'c': {Int(server)}>"
  })

  expect muting(summary, ["$.b"]).noise.map(finding => "{finding.path} {finding.is_muted}")
    == ["$.b true", "$.c false", "$.a false"]
}

test "a muted path on which the old copies always agreed is still a suspect" {
  report = muting(summarize(100, priced), [each("$.cents", "$")])
  expect report.suspects.any(each => each.path == "$.cents" and each.verdict is :always_agreed)
}

test "a muted value that goes missing or becomes null is still a suspect" {
  (broken, aspect) = each(("<>", "presence"), ("<'took_ms': null>", "json_type"))
  summary = summarize(100, (request, server) => {
    if server is :new and request == 99 { broken } else { timed(request, server) }
  })

  report = muting(summary, ["$.took_ms"])
  expect sites(report.suspects) == ["$.took_ms {aspect}"]
  expect sites(report.noise) == ["$.took_ms value"] and report.noise[0].is_muted
}

test "once an old copy has dropped a field, muting hides the new version's dropping it" {
  summary = summarize(100, (request, server) => {
    if server is :new { return "<>" }
    if server is :second_old and request == 50 { "<'error': 'busy'>" } else { "<'took_ms': 20>" }
  })

  suspect = only(summary.report().suspects)
  expect suspect.path == "$.took_ms" and suspect.aspect is :presence
  expect suspect.verdict is :beyond_noise and suspect.score.to_fixed(1) == "9.8"

  report = muting(summary, ["$.took_ms"])
  expect report.suspects.is_empty()
  expect report.noise.has(Finding { ..suspect, verdict: :noise, is_muted: true })
}

test "muting doesn't let one item's noise hide a change in an item that was steady" {
  (is_faster, verdict) = each((true, "beyond_noise"), (false, "agreed_for_key"))
  summary = summarize(100, (request, server) => {
    noisy = if is_faster { took(request, server) } else { Int(server) + 1 }
    "[<'id': 1, 'ms': {noisy}>, <'id': 2, 'ms': {Int(server is :new and request == 50)}>]"
  }, by_id)

  report = muting(summary, ["$[].ms"])
  expect report == summary.report() and only(report.suspects).verdict.name == verdict

  as_one = summary.report(Options { interchangeable: ["$[]"], muted: ["$[].ms"] })
  expect as_one.suspects.is_empty() and only(as_one.noise).is_muted == is_faster
}
