import random
import shadow { Finding, Identity, Summary, Triple }

pub type Server = first_old | second_old | new

// Makes the triples for `count` requests. `reply` may write ' for ", and < and > for braces.
pub fn summarize(
  count: Int,
  seed: Int,
  reply: fn(Int, Server, edit random.Rng) -> Text,
) -> Summary {
  var summary = Summary.new(), rng = random.new(seed)
  for request in 0..count {
    summary.add(Triple {
      request: "request {request}",
      first_old: as_json(reply(request, :first_old, edit rng)),
      second_old: as_json(reply(request, :second_old, edit rng)),
      new: as_json(reply(request, :new, edit rng)),
    })
  }

  summary
}

// The same, with identities. The requests are called r000, r001 and so on.
pub fn summarize_by(
  identities: [Identity],
  count: Int,
  reply: fn(Int, Server) -> Text,
  first_request: Int = 0,
) -> Summary {
  var summary = Summary.new()
  for request in first_request..first_request + count {
    summary.add(Triple {
      request: "r{request.zero_pad(3)}",
      first_old: as_json(reply(request, :first_old)),
      second_old: as_json(reply(request, :second_old)),
      new: as_json(reply(request, :new)),
      identities,
    })
  }

  summary
}

fn as_json(text: Str) -> Text { text.replace("'", `"`).replace("<", `{`).replace(">", `}`) }

pub fn shuffled(take items: List<Text>, edit rng: random.Rng) -> Text {
  rng.shuffle(edit items)
  "[{items.join(",")}]"
}

pub fn sites(findings: [Finding]) -> List<Text> {
  findings.map(finding => "{finding.path} {finding.aspect.name}").sorted()
}

// The suspects, in the order of their rank.
pub fn suspects(summary: Summary) -> List<Text> {
  summary.report().suspects.map(each => "{each.path} {each.aspect.name} {each.verdict.name}")
}
