// Which requests a finding quotes, and in what order.

import shadow { Identity, Options, Report, Summary }
import ./helpers { Server, summarize_by }

fn with_headers(headers: fn(Int, Server) -> List<(Text, Text)>) -> Summary {
  summarize_by([Identity.new("$.h", "name")], 100, (request, server) => {
    items = headers(request, server).map(((name, value)) => "<'name': '{name}', 'value': {value}>")
    "<'h': [{items.join(",")}]>"
  })
}

fn samples_of_values(report: Report) -> List<Text> {
  [finding] = report.suspects else panic("not one suspect in {report}")
  expect finding.path == "$.h[].value" and finding.aspect is :value
  expect finding.verdict is :beyond_noise
  finding.samples.map(sample => "{sample.request} {sample.path}")
}

test "samples show where the new version was the odd one out, before plain noise" {
  summary = with_headers((request, server) => {
    cookie: Text = if server is :new and request >= 90 { "'b'" } else { "'a'" }
    [
      ("Date", "'date {request} {server.name}'"),
      ("Set-Cookie", "'session {request} {server.name}'"),
      ("Set-Cookie", cookie),
    ]
  })

  expect samples_of_values(summary.report()) == [
    `r090 $.h[="Set-Cookie"].value`,
    `r091 $.h[="Set-Cookie"].value`,
    `r092 $.h[="Set-Cookie"].value`,
  ]
}

test "a name on which the old copies always agreed is shown first, muted or not" {
  summary = with_headers((request, server) => {
    took = if request < 10 { [20, 21, 20][Int(server)] } else { [20, 20, 5][Int(server)] }
    var headers = List.filled_by(6, at => ("T{at}", "{took}"))
    headers.push(("Cache", if server is :new and request == 50 { "'public'" } else { "'private'" }))
    headers
  })

  muted: List<Text> = if each(false, true) { ["$.h[].value"] } else { [] }
  expect samples_of_values(summary.report(Options { muted }))
    == [`r050 $.h[="Cache"].value`, `r010 $.h[="T0"].value`, `r011 $.h[="T0"].value`]
}
