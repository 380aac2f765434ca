// Checks the report against a plain reading of the spec, for replies of one small shape.

import json { Json }
import random
import shadow { Summary, Triple }

type Digit = Int where 0 <= it <= 2
type Tags = List<Digit> where it.size <= 3
data Owner { age: Digit? }
type Id = Int where 0 <= it <= 4
data Row { id: Id, cents: Digit }
type Rows = List<Row> where it.size <= 4
data Reply is Json { size: Digit?, owner: Owner?, tags: Tags, rows: List<Row> }

// What a test draws, from which a reply is made.
data Draft { size: Digit?, owner: Owner?, tags: Tags, rows: Rows, anchor_cents: Digit }

// No two rows have one id. Every reply has row 0, since lists that share no id are paired by a
// guess.
fn Draft.reply(self) -> Reply {
  var rows = List<Row>()
  for row in @rows + [Row { id: 0, cents: @anchor_cents }] {
    if not rows.any(kept => kept.id == row.id) { rows.push(row) }
  }

  Reply { size: @size, owner: @owner, tags: @tags, rows }
}

table Check      | site: Str {
  size_presence  | "$.size presence"
  size_value     | "$.size value"
  owner_presence | "$.owner presence"
  age_presence   | "$.owner.age presence"
  age_value      | "$.owner.age value"
  tags_length    | "$.tags length"
  tags_contents  | "$.tags[] value"
  tags_order     | "$.tags order"
  rows_length    | "$.rows length"
  rows_order     | "$.rows order"
  rows_cents     | "$.rows[].cents value"
  rows_replaced  | "$.rows[?].id value"
}

fn differ(check: Check, a: Reply, b: Reply) -> Bool {
  match check {
    :size_presence => (a.size is none) != (b.size is none)
    :size_value => a.size is not none and b.size is not none and a.size != b.size
    :owner_presence => (a.owner is none) != (b.owner is none)
    :age_presence =>
      a.owner is some(x) and b.owner is some(y) and (x.age is none) != (y.age is none)
    :age_value => a.owner?.age is some(x) and b.owner?.age is some(y) and x != y
    :tags_length => a.tags.size != b.tags.size
    :tags_contents => not is_among(a.tags, b.tags) and not is_among(b.tags, a.tags)
    :tags_order => in_both(a.tags, b.tags) != in_both(b.tags, a.tags)
    :rows_length => a.rows.size != b.rows.size
    :rows_order => in_both(ids(a), ids(b)) != in_both(ids(b), ids(a))
    :rows_cents => a.rows.any(x => b.rows.any(y => x.id == y.id and x.cents != y.cents))
    :rows_replaced => not is_among(ids(a), ids(b)) and not is_among(ids(b), ids(a))
  }
}

fn ids(reply: Reply) -> List<Int> { reply.rows.map(row => Int(row.id)) }

// The items that the other list has just as often, in this list's order.
fn in_both<T: Equal + Copy>(items: [T], other: [T]) -> List<T> {
  items.filter(item => items.count(each => each == item) == other.count(each => each == item))
}

fn is_among<T: Equal>(part: [T], whole: [T]) -> Bool {
  part.all(tag => part.count(each => each == tag) <= whole.count(each => each == tag))
}

fn expect_as_modeled(triples: [(Reply, Reply, Reply)]) {
  var summary = Summary.new()
  for (first, second, new) in triples {
    summary.add(Triple {
      request: "",
      first_old: json.encode(first),
      second_old: json.encode(second),
      new: json.encode(new),
    })
  }

  report = summary.report()
  findings =
    Map.of(report.suspects + report.noise, each => ("{each.path} {each.aspect.name}", each))

  // Which replaced rows are compared with each other is a guess.
  expect findings.all(
    (site, _) => site == "$.rows[?].cents value" or Check.all.any(check => check.site == site)
  )

  for check in Check.all {
    old_differed = triples.count(((a, b, _)) => differ(check, a, b))
    new_differs = triples.any(((a, b, new)) => differ(check, a, new) or differ(check, b, new))
    expect findings.has(check.site) == (old_differed > 0 or new_differs)

    finding = findings.get(check.site) else continue
    expect finding.counts.old_differed == old_differed
    expect finding.counts.new_differed == triples.count(((a, b, new)) => {
      (from_a, from_b) = (differ(check, a, new), differ(check, b, new))
      if differ(check, a, b) { from_a and from_b } else { from_a or from_b }
    })

    expect (finding.verdict is :always_agreed) == (old_differed == 0)
    if old_differed == 0 { expect report.suspects.has(finding) }
  }
}

test "counts and verdicts agree with the model" (batch: List<(Draft, Draft?, Draft)>) {
  expect_as_modeled(batch.map(((first, second, new)) => {
    (first.reply(), (second else first).reply(), new.reply())
  }))
}

fn draw(edit rng: random.Rng) -> Reply {
  Draft {
    size: if rng.chance(0.8) { rng.below(3) } else { none },
    owner: if rng.chance(0.8) { Owner { age: rng.below(3) } } else { none },
    tags: List.filled_by(rng.below(4), _ => rng.below(3)),
    rows: List.filled_by(rng.below(5), _ => Row { id: rng.below(5), cents: rng.below(3) }),
    anchor_cents: rng.below(3),
  }.reply()
}

test "old copies that shuffle their lists are still checked as the model says" (seed: Int) {
  var rng = random.new(seed)
  for requests in [1, 1, 1, 2, 3, 8] {
    expect_as_modeled(List.filled_by(requests, _ => {
      first = draw(edit rng)
      var second = copy first
      rng.shuffle(edit second.tags)
      rng.shuffle(edit second.rows)
      (first, second, draw(edit rng))
    }))
  }
}
