// Names are judged as collapsed keys are, and those are checked against models. So the same records
// must give the same findings, whether they're items of a list or are kept under their ids.

import random
import shadow { Finding, Identity, Options, Report }
import ./helpers { Server, summarize }

// For each of a record's fields, what each server sent.
type Record { id: Text, fields: List<List<Text>>, parts: List<Record> }

const values: List<Text> = ["0", "0", "1", "2", "null"]

// Each request has ids of its own until `ids` run out, so all of them are collapsed as keys.
fn draw_batch(is_nested: Bool, edit rng: random.Rng) -> List<List<Record>> {
  (size, ids) = (1 + rng.below(3), [9, 24, 1000][rng.below(3)])
  chances = [rng.float() / 4.0, rng.float() / 4.0, rng.float()]
  List.filled_by(rng.between(12, 30), request => {
    is_odd = chances.map(chance => rng.chance(chance))
    List.filled_by(size, at => {
      number = request * size + at
      var record = draw_record("u{(number % ids).zero_pad(2)}", is_odd, edit rng)
      if is_nested {
        record.parts = [draw_record("p{number % 10}", is_odd, edit rng)]
      }

      record
    })
  })
}

fn draw_record(id: Text, is_odd: [Bool], edit rng: random.Rng) -> Record {
  fields: List<List<Text>> = List.filled_by(2, _ => {
    is_odd.map(varies => if varies { values[rng.below(values.size)] } else { "1" })
  })

  Record { id, fields, parts: [] }
}

fn written(records: [Record], server: Server, is_list: Bool) -> Text {
  members = records.map(record => {
    (a, b) = (record.fields[0][Int(server)], record.fields[1][Int(server)])
    parts = written(record.parts, server, is_list)
    item = "<'id': '{record.id}', 'a': {a}, 'b': {b}, 'parts': {parts}>"
    if is_list { item } else { "'{record.id}': {item}" }
  })

  if is_list { "[{members.join(",")}]" } else { "<{members.join(",")}>" }
}

fn with_keys(path: Str) -> Text {
  path.replace("[]", ".*").replace(`[="`, ".").replace(`"]`, "")
}

fn findings_with_keys(report: Report) -> List<Finding> {
  (report.suspects + report.noise).map(finding => Finding {
    ..finding,
    items: [],  // Keys aren't listed.
    path: with_keys(finding.path),
    samples: finding.samples.map(sample => shadow.Sample {
      ..sample,
      path: with_keys(sample.path),
    }),
  })
}

test "named items have the findings that they would have under collapsed keys" (seed: Int) {
  var rng = random.new(seed)
  batch = draw_batch(rng.chance(0.5), edit rng)
  threshold = if rng.chance(0.5) { 1.5 } else { 3.0 }
  lists: List<Text> = ["$[]", "$[].parts[]"]
  declared = lists.filter(_ => rng.chance(0.2))

  identities = [Identity.new("$", "id"), Identity.new("$[].parts", "id")]
  named = summarize(batch.size, (at, server) => written(batch[at], server, true), identities)
  keyed = summarize(batch.size, (at, server) => written(batch[at], server, false))

  found = named.report(Options { threshold, interchangeable: declared })
  expected =
    keyed.report(Options { threshold, interchangeable: declared.map(each => with_keys(each)) })
  expect findings_with_keys(found) == findings_with_keys(expected)
}
