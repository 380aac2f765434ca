// Checks the report against a plain reading of the spec, for replies of one small shape.

import json { Json }
import shadow { Summary, Triple }

type Digit = Int where 0 <= it <= 2
type Tags = List<Digit> where it.size <= 3
data Owner { age: Digit? }
data Reply is Json { size: Digit?, owner: Owner?, tags: Tags }

table Check      | site: Str {
  size_presence  | "$.size presence"
  size_value     | "$.size value"
  owner_presence | "$.owner presence"
  age_presence   | "$.owner.age presence"
  age_value      | "$.owner.age value"
  tags_length    | "$.tags length"
  tags_contents  | "$.tags[] value"
}

fn differ(check: Check, a: Reply, b: Reply) -> Bool {
  match check {
    :size_presence => (a.size is none) != (b.size is none)
    :size_value => a.size is not none and b.size is not none and a.size != b.size
    :owner_presence => (a.owner is none) != (b.owner is none)
    :age_presence =>
      a.owner is some(x) and b.owner is some(y) and (x.age is none) != (y.age is none)
    :age_value => a.owner?.age is some(x) and b.owner?.age is some(y) and x != y
    :tags_length => a.tags.size != b.tags.size
    :tags_contents => not is_among(a.tags, b.tags) and not is_among(b.tags, a.tags)
  }
}

fn is_among(part: [Digit], whole: [Digit]) -> Bool {
  part.all(tag => part.count(each => each == tag) <= whole.count(each => each == tag))
}

test "counts and verdicts agree with the model" (batch: List<(Reply, Reply?, Reply)>) {
  triples = batch.map(((first, second, new)) => (first, second else first, new))
  var summary = Summary.new()
  for (first, second, new) in triples {
    summary.add(Triple {
      request: "",
      first_old: json.encode(first),
      second_old: json.encode(second),
      new: json.encode(new),
    })
  }

  report = summary.report()
  findings =
    Map.of(report.suspects + report.noise, each => ("{each.path} {each.aspect.name}", each))
  expect findings.all(
    (site, _) => site == "$.tags order" or Check.all.any(check => check.site == site)
  )

  for check in Check.all {
    old_differed = triples.count(((a, b, _)) => differ(check, a, b))
    new_differs = triples.any(((a, b, new)) => differ(check, a, new) or differ(check, b, new))
    expect findings.has(check.site) == (old_differed > 0 or new_differs)

    finding = findings.get(check.site) else continue
    expect finding.counts.old_differed == old_differed
    expect (finding.verdict is :always_agreed) == (old_differed == 0)
    if old_differed == 0 { expect report.suspects.has(finding) }
  }
}
