import random
import shadow { Finding, Identity, Summary, Triple }

pub type Server = first_old | second_old | new

pub const by_id: List<Identity> = [Identity.new("$", "id")]

// Makes the triples for `count` requests, which are called r000, r001 and so on. `reply` may write
// ' for ", and < and > for braces.
pub fn summarize(
  count: Int,
  reply: fn(Int, Server) -> Text,
  identities: [Identity] = [],
  route: Str = "",
  first_request: Int = 0,
) -> Summary {
  var summary = Summary.new()
  for request in first_request..first_request + count {
    summary.add(Triple {
      request: "r{request.zero_pad(3)}",
      route,
      first_old: as_json(reply(request, :first_old)),
      second_old: as_json(reply(request, :second_old)),
      new: as_json(reply(request, :new)),
      identities,
    })
  }

  summary
}

fn as_json(text: Str) -> Text { text.replace("'", `"`).replace("<", `{`).replace(">", `}`) }

// One request in which the old copies agree.
pub fn changed(old: Text, new: Text, identities: [Identity] = [], route: Str = "") -> Summary {
  summarize(1, (_, server) => if server is :new { new } else { old }, identities, route)
}

// Saves and loads each batch, and merges them in the given order.
pub fn saved_and_merged(batches: [Summary], order: [Int]) -> Summary {
  var total = Summary.new()
  for at in order { total.merge(Summary.from_json(batches[at].to_json())) }
  total
}

pub const orders_of_three: List<[Int; 3]> = [
  [0, 1, 2],
  [0, 2, 1],
  [1, 0, 2],
  [1, 2, 0],
  [2, 0, 1],
  [2, 1, 0],
]

// A different key with no digit for each number below 26 * 26.
pub fn word(n: Int) -> Text { "{Char(u8(97 + n / 26))}{Char(u8(97 + n % 26))}" }

pub fn shuffled(take items: List<Text>, edit rng: random.Rng) -> Text {
  rng.shuffle(edit items)
  "[{items.join(",")}]"
}

pub fn sites(findings: [Finding]) -> List<Text> {
  findings.map(finding => "{finding.path} {finding.aspect.name}").sorted()
}

// The suspects, in the order of their rank.
pub fn suspects(summary: Summary) -> List<Text> {
  summary.report().suspects.map(each => "{each.path} {each.aspect.name} {each.verdict.name}")
}

pub fn only(findings: [Finding]) -> Finding {
  [finding] = findings else panic("not one finding in {sites(findings)}")
  finding
}

// The items that the only suspect lists, each with how often the new version differed.
pub fn listed(summary: Summary) -> List<Text> {
  only(summary.report().suspects).items.map(item => "{item.path} {item.new_differed}")
}
