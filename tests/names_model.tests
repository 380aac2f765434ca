// Checks named items against a plain reading of the rules. The model judges each name from what was
// sent for it alone, so no other item's noise can excuse it.

import random
import shadow { Aspect, Identity, Options }
import ./helpers { shuffled, summarize }

// What each server sent for one name in one request. It's none if the item was missing.
type Sent = List<Int?>

fn differ(a: Int?, b: Int?, aspect: Aspect) -> Bool {
  a != b and (aspect is :presence) == (a is none or b is none)
}

fn is_blank(sent: Int?, aspect: Aspect) -> Bool {
  if aspect is :presence { sent is none } else { sent == 0 }
}

type Judged { old_differed: Int, new_differed: Int, is_suspect: Bool }

fn judge(history: [Sent], aspect: Aspect, threshold: F64) -> Judged {
  var old_differed = 0, new_differed = 0
  var stood_out = [0; 3], alone_blank = [0; 3], alone_filled = [0; 3]
  for sent in history {
    unlike = sent.map(own => sent.filter(other => differ(own, other, aspect)))
    is_noisy = differ(sent[0], sent[1], aspect)
    old_differed += Int(is_noisy)
    new_differed += Int(unlike[2].size > Int(is_noisy))
    for server, others in unlike {
      if others.size < 2 { continue }
      stood_out[server] += Int(not differ(others[0], others[1], aspect))
      alone_blank[server] += Int(is_blank(sent[server], aspect))
      alone_filled[server] += Int(others.all(other => is_blank(other, aspect)))
    }
  }

  is_too_often = [stood_out, alone_blank, alone_filled].any(times => {
    (n, m) = (times[2], max(times[0], times[1]))
    n > m and F64(n - m) / F64(n + m).sqrt() >= threshold
  })

  is_suspect = is_too_often or (old_differed == 0 and new_differed > 0)
  Judged { old_differed, new_differed, is_suspect }
}

// Each name has its own kind of noise, and its own faults.
fn draw_history(requests: Size, edit rng: random.Rng) -> List<Sent> {
  asked = [0.1, 1.0][rng.below(2)]
  [loss, noise, new_loss, new_noise] =
    List.filled_by(4, _ => [0.0, 0.0, 0.2, 0.7][rng.below(4)]) else panic("not four")
  List.filled_by(requests, _ => {
    is_asked = rng.chance(asked)
    [(loss, noise), (loss, noise), (new_loss, new_noise)].map(((lost, varied)) => {
      sent: Int? = if rng.chance(varied) { rng.below(3) } else { 1 }
      if is_asked and not rng.chance(lost) { sent } else { none }
    })
  })
}

test "each name that comes back is a suspect just when it would be one alone" (seed: Int) {
  var rng = random.new(seed)
  requests = 1 + rng.below(25)
  histories = List.filled_by(1 + rng.below(12), _ => draw_history(requests, edit rng))
  threshold = if rng.chance(0.5) { 1.5 } else { 3.0 }
  identities = [Identity.new("$", "of.n")]
  summary = summarize(requests, (request, server) => {
    var items = List<Text>()
    for name, history in histories {
      sent = history[request][Int(server)] else continue
      items.push("<'id': {items.size}, 'of': <'n': {name}>, 'v': {sent}>")
    }

    shuffled(items, edit rng)
  }, identities)

  report = summary.report(Options { threshold })
  all_muted = summary.report(Options { threshold, muted: ["$"] })
  expect report.noise.all(finding => finding.items.is_empty())
  for (aspect, field) in [(Aspect.presence, ""), (Aspect.value, ".v")] {
    judged = histories.map(history => judge(history, aspect, threshold))
    totals = (judged.sum(each => each.old_differed), judged.sum(each => each.new_differed))
    found = (report.suspects + report.noise).filter(each => each.path == "$[]{field}")
    expect found.size == Int(totals != (0, 0))
    finding = found.first() else continue
    expect finding.aspect == aspect
    expect finding.counts.old_differed == totals.0 and finding.counts.new_differed == totals.1

    var expected = List<(Int, Text)>(), outlasts_muting = totals.0 == 0
    for name, each in judged {
      seen = histories[name].count(sent => sent.any(one => one is not none))
      both_had = histories[name].any(sent => sent[0] is not none and sent[1] is not none)
      if seen <= 1 or not (both_had or aspect is :presence) { continue }
      if each.is_suspect { expected.push((-each.new_differed, "$[={name}]{field}")) }
      if each.old_differed == 0 and each.new_differed > 0 { outlasts_muting = true }
    }

    expect finding.items.map(item => (-item.new_differed, item.path)) == expected.sorted()
    expect all_muted.suspects.has(finding) == outlasts_muting
  }
}
