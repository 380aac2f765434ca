// Checks the rule on blanks against a plain reading of it, for each kind of blank, in both
// directions, and wherever a field can be. The model keeps every reply.

import random
import shadow { Aspect, Options, Report }
import ./helpers { shuffled, summarize }

// Where a reply keeps its records, each of which has one field that varies.
type Place = root | list | keys(Int)  // With the number of different keys that requests go through.

// That field of one record, as the first old copy, the second and the new version sent it.
type Field { path: Text, sent: List<Text> }
type Batch = List<List<Field>>

table type_of(sent: Str) -> Str {
  "0" or "1" or "0.5"                 => "number"
  `""` or `"0"` or `"false"` or `" "` => "string"
  "false" or "true"                   => "bool"
  "[]" or "[0]" or "[0,0]"            => "list"
  "<>"                                => "object"
  else                                => "null"
}

fn difference(a: Str, b: Str) -> Aspect? {
  if a == b { return none }
  if a == "absent" or b == "absent" { return :presence }
  if type_of(a) != type_of(b) { return :json_type }
  if type_of(a) == "list" { :length } else { :value }
}

table is_blank(aspect: Aspect, sent: Str) -> Bool {
  :presence  | "absent"               => true
  :json_type | "null"                 => true
  :value     | "0" or `""` or "false" => true
  :length    | "[]"                   => true
  _          | _                      => false
}

fn Field.is_blank_against(self, server: Int, other: Int, aspect: Aspect) -> Bool {
  (own, others) = (@sent[server], @sent[other])
  difference(own, others) == aspect and is_blank(aspect, own) and not is_blank(aspect, others)
}

// The paths on which a server was alone in one request.
fn alone_on(fields: [Field], server: Int, aspect: Aspect, direction: Str) -> List<Text> {
  others = [0, 1, 2].filter(other => other != server)
  fields.group_by(field => copy field.path).filter_map((path, items) => {
    is_alone = others.all(other => {
      (blank, filled) = if direction == "blank" { (server, other) } else { (other, server) }
      items.any(item => item.is_blank_against(blank, filled, aspect))
    })

    if is_alone { path } else { none }
  })
}

type Scored { direction: Text, n: Int, m: Int, score: F64, new_alone_on: List<List<Text>> }

fn scored(batch: Batch, aspect: Aspect, direction: Str) -> Scored {
  alone = [0, 1, 2].map(server => batch.map(fields => alone_on(fields, server, aspect, direction)))
  counts = alone.map(requests => requests.sum(paths => paths.size))
  (n, m) = (counts[2], max(counts[0], counts[1]))
  crowding = alone.sum(requests => requests.sum(paths => paths.size * paths.size))
  together = F64(crowding) / F64(counts.sum())
  score = if n > m { F64(n - m) / (F64(n + m) * together).sqrt() } else { 0.0 }
  Scored { direction, n, m, score, new_alone_on: alone[2] }
}

// The whole batch, and what it has of each key that is also judged by itself.
fn parts(batch: Batch, options: Options) -> List<Batch> {
  if not options.interchangeable.is_empty() { return [batch] }
  paths = batch.flat_map(fields => fields.map(field => field.path))
  recurring = Set.of(paths).keys().filter(path => paths.count(each => each == path) > 1).sorted()
  [batch] + recurring.map(path => batch.map(fields => fields.filter(field => field.path == path)))
}

fn expect_as_modeled(report: Report, batch: Batch, options: Options) {
  directions: List<Text> = ["blank", "filled"]
  judged = parts(batch, options)
  for finding in report.noise + report.suspects.filter(each => each.verdict.name == "one_sided") {
    all = directions.flat_map(each => judged.map(part => scored(part, finding.aspect, each)))
    best = all.filter(each => all.all(other => other.score < each.score + 1e-9))[0]
    expect (finding.verdict is :noise) == (best.score < options.threshold)
    if finding.verdict is :noise { continue }

    expect (finding.score - best.score).abs() < 1e-9
    expect "{Report { ..report, suspects: [finding] }}".contains(
      "new was alone {best.direction} {best.n} times, against {best.m} ("
    )
    expect finding.samples.size == min(3, best.new_alone_on.count(paths => not paths.is_empty()))
    for sample in finding.samples {
      request = sample.request.trim_prefix("r").to_int() else panic("not a request")
      expect best.new_alone_on[request].has(sample.path)
      shown = if best.direction == "blank" { sample.new_value } else { sample.old_value }
      expect is_blank(finding.aspect, if shown == "0 items" { "[]" } else { shown })
      expect sample.old_value != sample.new_value
    }
  }
}

// The values that a field can take, beginning with a blank. Some of the others only look like one.
const palettes: List<List<Text>> = [
  ["absent", "1"],
  ["absent", "null", "0"],
  ["null", "0", "<>", "[]"],
  ["0", "1", "0.5"],
  [`""`, `"0"`, `"false"`, `" "`],
  ["false", "true"],
  ["[]", "[0]", "[0,0]"],
  ["0", "1", `""`, `"0"`, "false", "true", "null", "absent"],
]

fn draw_batch(place: Place, records: Size, edit rng: random.Rng) -> Batch {
  palette = palettes[rng.below(palettes.size)]

  // Each server is sometimes stuck on a value, and the new version most often.
  stuck_on = List.filled_by(3, _ => palette[rng.below(2)])
  chances = [rng.float() / 4.0, rng.float() / 4.0, rng.float()]
  List.filled_by(rng.between(8, 40), request => {
    is_stuck = chances.map(chance => rng.chance(chance))
    List.filled_by(records, at => Field {
      path: match place {
        :root => "$.f"
        :list => "$[].f"
        :keys(count) => "$.u{(request * records + at) % count}.f"
      },
      sent: List.filled_by(3, server => {
        if is_stuck[server] { stuck_on[server] } else { palette[rng.below(palette.size)] }
      }),
    })
  })
}

fn reply(place: Place, fields: [Field], server: Int, edit rng: random.Rng) -> Text {
  records = List.filled_by(fields.size, at => {
    sent = fields[at].sent[server]
    key = if place is :keys(_) { "'{fields[at].path[2..].trim_suffix(".f")}': " } else { "" }
    if sent == "absent" { "{key}<'id': {at}>" } else { "{key}<'id': {at}, 'f': {sent}>" }
  })

  match place {
    :root => records[0]
    :list => shuffled(records, edit rng)
    :keys(_) => "<{records.join(",")}>"
  }
}

test "no path is noise if the new version is too often alone blank or alone filled" (seed: Int) {
  var rng = random.new(seed)
  for place in [Place.root, :list, :keys([12, 50, 1000][rng.below(3)])] {
    batch = draw_batch(place, if place is :root { 1 } else { 1 + rng.below(3) }, edit rng)
    options = Options {
      // No score is exactly one of these, so the model needn't round as the code does.
      threshold: if rng.chance(0.5) { 1.5001 } else { 2.9999 },
      interchangeable: if place is :keys(_) and rng.chance(0.3) { ["$.*"] } else { [] },
    }

    summary = summarize(batch.size, (request, server) => {
      reply(place, batch[request], Int(server), edit rng)
    })

    expect_as_modeled(summary.report(options), batch, options)
  }
}
