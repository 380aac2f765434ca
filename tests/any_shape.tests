// Tries the rules on replies of any shape, where pairing is a guess and no model can say which path
// is reported.

import json { Sample }
import random
import shadow { Aspect, Finding, Identity, Options, Report, Summary, Triple }
import ./helpers { saved_and_merged }

// Makes a reply out of few parts, so that two of them have much in common.
fn draw(edit rng: random.Rng, levels: Int) -> Sample {
  if levels == 0 or rng.chance(0.15) {
    return if rng.chance(0.1) { :null } else { :int(rng.below(3)) }
  }

  if rng.chance(0.5) {
    return :list(List.filled_by(rng.below(5), _ => draw(edit rng, levels - 1)))
  }

  keys: List<Text> = ["id", "a", "u{rng.below(8)}"]
  :object(keys.filter(_ => rng.chance(0.7)).map(key => (key, draw(edit rng, levels - 1))))
}

// Shuffles every list, and replaces each part by the given chance.
fn varied(reply: Sample, chance: F64, edit rng: random.Rng) -> Sample {
  if rng.chance(chance) { return draw(edit rng, 1) }
  match reply {
    :list(items) => {
      var shuffled = items.map(item => varied(item, chance, edit rng))
      rng.shuffle(edit shuffled)
      :list(shuffled)
    }
    :object(members) => :object(members.map(((key, each)) => (key, varied(each, chance, edit rng))))
    else => reply
  }
}

// The same text for any order of the reply's lists.
fn contents(reply: Sample) -> Text {
  match reply {
    :list(items) => "[{items.map(contents).sorted().join(",")}]"
    :object(members) => "<{members.map(((key, each)) => "{key}:{contents(each)}").join(",")}>"
    else => reply.tree().json()
  }
}

// Some identities, which take no notice of what the replies' items are.
fn draw_identities(edit rng: random.Rng) -> List<Identity> {
  lists: List<Text> = ["$", "$", "$[]", "$.*", "$.a", "$[].*", "$.*[]", "$.*.*", "$[][]"]
  List.filled_by(rng.between(1, 8), _ => {
    Identity.new(lists[rng.below(lists.size)], ["id", "a", "a.id"][rng.below(3)])
  })
}

fn summary_of(batch: [(Sample, Sample, Sample)], identities: [Identity]) -> Summary {
  var summary = Summary.new()
  for (first, second, new) in batch {
    summary.add(Triple {
      request: "",
      first_old: first.tree().json(),
      second_old: second.tree().json(),
      new: new.tree().json(),
      identities,
    })
  }

  summary
}

fn report_of(
  batch: [(Sample, Sample, Sample)],
  identities: [Identity] = [],
  options: Options = Options {},
) -> Report {
  summary = summary_of(batch, identities)

  // No real summary is taken for a damaged one.
  expect Summary.from_json(summary.to_json()).report(options) == summary.report(options)
  summary.report(options)
}

test "however the old copies shuffle, a change in the contents is a suspect" (seed: Int) {
  var rng = random.new(seed)
  reply = draw(edit rng, 4)
  batch = List.filled_by(6, request => {
    (
      reply,
      varied(reply, 0.0, edit rng),
      varied(reply, if request == 0 { 0.05 } else { 0.0 }, edit rng),
    )
  })

  for identities in [List<Identity>(), draw_identities(edit rng)] {
    report = report_of(batch, identities)
    expect report.noise.all(finding => finding.aspect is :order)
    expect report.suspects.any(finding => finding.aspect is not :order)
      == (contents(batch[0].2) != contents(reply))
  }
}

test "where the old copies are steady, any change is a suspect" (seed: Int) {
  var rng = random.new(seed)
  batch = List.filled_by(rng.between(1, 3), _ => {
    reply = draw(edit rng, 3)
    (reply, reply, varied(reply, 0.03, edit rng))
  })

  for identities in [List<Identity>(), draw_identities(edit rng)] {
    report = report_of(batch, identities)
    expect report.noise.is_empty()
    expect report.suspects.is_empty() == batch.all(((first, _, new)) => new == first)
  }
}

test "however the old copies vary, a new version that copies one is never a suspect" (seed: Int) {
  var rng = random.new(seed)
  batch = List.filled_by(6, _ => {
    first = draw(edit rng, 4)
    second = varied(first, 0.15, edit rng)
    (first, second, if rng.chance(0.5) { first } else { second })
  })

  for identities in [List<Identity>(), draw_identities(edit rng)] {
    report = report_of(batch, identities, Options { threshold: 0.001 })
    expect report.suspects.is_empty()
    expect report.noise.all(
      finding => finding.counts.new_differed + finding.counts.new_stood_out == 0
    )
  }
}

// Every request's replies are variations of one, so that names come back.
fn draw_batch(edit rng: random.Rng) -> List<(Sample, Sample, Sample)> {
  reply = draw(edit rng, rng.between(2, 4))
  List.filled_by(6, _ => {
    (varied(reply, 0.1, edit rng), varied(reply, 0.1, edit rng), varied(reply, 0.2, edit rng))
  })
}

test "with identities too, saved batches merge backwards to the report of one" (seed: Int) {
  var rng = random.new(seed)
  (batch, identities) = (draw_batch(edit rng), draw_identities(edit rng))
  singles = batch.map(replies => summary_of([replies], identities))
  merged = saved_and_merged(singles, List.filled_by(batch.size, at => Int(at)).reversed())
  options = Options { threshold: 1.0 }
  expect merged.report(options) == report_of(batch, identities, options)
}

test "identities that name nothing change no finding" (seed: Int) {
  var rng = random.new(seed)
  batch = draw_batch(edit rng)
  mistyped = draw_identities(edit rng).map(each => Identity.new(each.path, "typo"))
  expect Report { ..report_of(batch, mistyped), unused: [] } == report_of(batch)
}

// The starts of some findings' paths, which may be cut in the middle of a step.
fn draw_muted(findings: [Finding], edit rng: random.Rng) -> List<Text> {
  findings
    .filter(_ => rng.chance(0.3))
    .map(finding => { copy finding.path[..rng.below(finding.path.size + 1)] })
}

fn covers(muted: Str, path: Str) -> Bool {
  path == muted or path.starts_with("{muted}.") or path.starts_with("{muted}[")
}

test "muting moves the suspects that it covers to the noise, and does nothing else" (seed: Int) {
  var rng = random.new(seed)
  batch = draw_batch(edit rng)
  for identities in [List<Identity>(), draw_identities(edit rng)] {
    summary = summary_of(batch, identities)
    plain = summary.report(Options { threshold: 0.3 })
    muted = draw_muted(plain.suspects + plain.noise, edit rng)

    // No score reaches this, which leaves the differences where the old copies always agreed.
    certain = summary.report(Options { threshold: 1e300 }).suspects

    var suspects = List<Finding>(), noise = copy plain.noise
    for finding in plain.suspects {
      if muted.any(each => covers(each, finding.path))
          and not certain.any(each => each.path == finding.path and each.aspect == finding.aspect) {
        noise.push(Finding {
          ..finding,
          verdict: :noise,
          one_sided: none,
          items: [],
          is_muted: true,
        })
      } else {
        suspects.push(finding)
      }
    }

    noise.sort_by(each => (-each.score, -each.counts.new_differed, each.path[..], Int(each.aspect)))
    report = summary.report(Options { threshold: 0.3, muted })
    expect report == Report { requests: batch.size, suspects, noise, unused: report.unused }

    expect report.unused.filter(each => each.field is not none) == plain.unused
    for each in report.unused {
      expect each.field is not none
        or not (suspects + noise).any(finding => covers(each.path, finding.path))
    }
  }
}

test "strings that have the same FNV hash are still paired with themselves" {
  (a, b) = (Sample.text("8yn0iYCKYHlIj4-BwPqk"), Sample.text("GReLUrM4wMqfg9yzV3KQ"))
  report = report_of([(:list([a, b]), :list([b, a]), :list([a, a]))])
  expect report.suspects.map(finding => finding.aspect) == [Aspect.value]
}
