// A finding is about one path, so the other fields of a reply mustn't change it.

import random
import shadow { Finding, Summary }
import ./helpers { only, summarize }

// The keys of the objects at one level of a reply, and how many each has.
type Level = fields(Int) | ids(Int) | words(Int)

fn Level.keys(self, request: Int) -> List<Text> {
  match self {
    :fields(count) => List.filled_by(count, at => "field{at}")
    :ids(count) => List.filled_by(count, at => "u{(request * count + at) % 30}")
    :words(count) => List.filled_by(count, at => "{Char(u8(97 + request))}{Char(u8(97 + at))}")
  }
}

fn reply(levels: [Level], request: Int, path: Str, value: fn(Str) -> Bool) -> Text {
  level = levels.first() else return "{value(path)}"
  members = level.keys(request).map(key => {
    "'{key}': {reply(levels[1..], request, "{path}.{key}", value)}"
  })

  "<{members.join(",")}>"
}

fn findings(summary: Summary) -> List<Finding> {
  report = Summary.from_json(summary.to_json()).report()
  report.suspects + report.noise
}

// Compares the report with one on the same replies, cut down to the first field of each record.
fn expect_same_without_other_fields(levels: [Level], edit rng: random.Rng) {
  var drawn = Map<Text, Bool>()
  move_together = rng.chance(0.5)
  cut_down = levels.map(level => if level is :fields(_) { Level.fields(1) } else { level })

  var reports = List<List<Finding>>()
  for shape in [copy levels, cut_down] {
    reports.push(findings(summarize(20, (request, server) => {
      reply(shape, request, "$", path => {
        cause = "{request} {server.name} {if move_together { "" } else { path }}"
        drawn.get_or_insert(cause, rng.chance(if server is :new { 0.6 } else { 0.1 }))
      })
    })))
  }

  alone = only(reports[1])
  expect reports[0].filter(finding => finding.path == alone.path) == [alone]
}

fn changing_keys(edit rng: random.Rng) -> Level {
  if rng.chance(0.5) { :ids(1 + rng.below(3)) } else { :words(1 + rng.below(3)) }
}

test "fields above and below a collapsed key don't change each other's findings" (seed: Int) {
  var rng = random.new(seed)
  var levels = List.filled_by(1 + rng.below(3), _ => Level.fields(1 + rng.below(3)))
  levels.push(changing_keys(edit rng))
  rng.shuffle(edit levels)
  expect_same_without_other_fields(levels, edit rng)
}

test "nor do a record's fields above, between or below two collapsed keys" (seed: Int) {
  var rng = random.new(seed)
  var levels = [changing_keys(edit rng), changing_keys(edit rng), Level.fields(2 + rng.below(3))]
  rng.shuffle(edit levels)
  expect_same_without_other_fields(levels, edit rng)
}
