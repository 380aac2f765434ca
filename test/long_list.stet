// Compares a long list whose rows have no id and one noisy field. It's too slow for a plain test.

import random
import shadow { Report, Summary, Triple }

data WrongReport { printed: Text }

fn draw_row(edit rng: random.Rng) -> List<Int> { List.filled_by(20, _ => 1 + rng.below(5)) }

fn reply(rows: [List<Int>], edit rng: random.Rng) -> Text {
  items = rows.map(row => {
    fields = List.filled_by(row.size, at => "\"q{at}\": {row[at]}")
    "\{{fields.join(",")}, \"ms\": {1 + rng.below(50)}}"
  })

  "[{items.join(",")}]"
}

fn check(change: fn(edit List<List<Int>>), is_right: fn(Report) -> Bool) {
  var summary = Summary.new(), rng = random.new(1)
  rows = List.filled_by(3000, _ => draw_row(edit rng))
  var changed = copy rows
  change(edit changed)
  for request in ["r000", "r001"] {
    summary.add(Triple {
      request,
      first_old: reply(rows, edit rng),
      second_old: reply(rows, edit rng),
      new: reply(changed, edit rng),
    })
  }

  report = summary.report()
  if not is_right(report) { fail WrongReport { printed: "{report}" } }
}

fn suspects(report: Report) -> List<Text> {
  report.suspects.map(each => "{each.path} {each.aspect.name} {each.verdict.name}")
}

fn main() {
  check(
    (edit rows) => { rows[0][0] = 99 },
    report => {
      suspects(report) == ["$[].q0 value always_agreed"]
        and report.noise.map(finding => finding.path) == ["$[].ms"]
    },
  )

  check((edit rows) => rows.reverse(), report => suspects(report).has("$ order always_agreed"))
}
