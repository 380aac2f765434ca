import random
import shadow { Finding, Identity, Summary, Triple }

pub type Server = first_old | second_old | new

pub const by_id: List<Identity> = [Identity.new("$", "id")]

// Makes the triples for `count` requests, which are called r000, r001 and so on. `reply` may write
// ' for ", and < and > for braces.
pub fn summarize(
  count: Int,
  reply: fn(Int, Server) -> Text,
  identities: [Identity] = [],
  route: Str = "",
  first_request: Int = 0,
) -> Summary {
  var summary = Summary.new()
  for request in first_request..first_request + count {
    summary.add(Triple {
      request: "r{request.zero_pad(3)}",
      route,
      first_old: as_json(reply(request, :first_old)),
      second_old: as_json(reply(request, :second_old)),
      new: as_json(reply(request, :new)),
      identities,
    })
  }

  summary
}

fn as_json(text: Str) -> Text { text.replace("'", `"`).replace("<", `{`).replace(">", `}`) }

pub fn shuffled(take items: List<Text>, edit rng: random.Rng) -> Text {
  rng.shuffle(edit items)
  "[{items.join(",")}]"
}

pub fn sites(findings: [Finding]) -> List<Text> {
  findings.map(finding => "{finding.path} {finding.aspect.name}").sorted()
}

// The suspects, in the order of their rank.
pub fn suspects(summary: Summary) -> List<Text> {
  summary.report().suspects.map(each => "{each.path} {each.aspect.name} {each.verdict.name}")
}
