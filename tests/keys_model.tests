// Checks collapsing against a plain reading of the README, for objects nested two deep. The model
// keeps every reply, and holds a path as a list of keys.

import random
import shadow { Aspect, Counts, Direction, OneSided, Options, Summary, Triple }
import ./helpers { word }

type Keys = List<Text>
type Reply = Map<Text, Map<Text, Int>>
type Replies = [Reply; 3]  // From the first old copy, the second and the new version.

const aspects: List<Aspect> = [:presence, :value, :key_count]

fn written(keys: [Text]) -> Text { "$" + keys.map(key => ".{key}").join("") }

fn has(reply: Reply, at: [Text]) -> Bool {
  match at {
    [] => true
    [outer] => reply.has(outer)
    else => reply.get(at[0]) is some(inner) and inner.has(at[1])
  }
}

fn key_count(reply: Reply, at: [Text]) -> Int {
  match at {
    [] => reply.size
    [outer] => reply[outer].size
    else => 0
  }
}

fn is_compared(a: Reply, b: Reply, at: [Text]) -> Bool {
  parent = at[..max(at.size - 1, 0)]
  has(a, parent) and has(b, parent) and (has(a, at) or has(b, at))
}

fn distance(a: Reply, b: Reply, at: [Text], aspect: Aspect) -> Int {
  if not is_compared(a, b, at) { return 0 }
  if has(a, at) != has(b, at) { return Int(aspect is :presence) }
  if aspect is :key_count { return (key_count(a, at) - key_count(b, at)).abs() }
  Int(aspect is :value and at.size == 2 and a[at[0]][at[1]] != b[at[0]][at[1]])
}

// Whether the replies differ by `a` having a blank.
fn is_blank_against(a: Reply, b: Reply, at: [Text], aspect: Aspect) -> Bool {
  if distance(a, b, at, aspect) == 0 or aspect is :key_count { return false }
  if aspect is :presence { not has(a, at) } else { a[at[0]][at[1]] == 0 }
}

// What the batch shows of one path.
type Facts {
  seen: Int = 0,
  as_object: Int = 0,
  in_both_old_copies: Int = 0,
  counts: Map<Aspect, Counts> = Map(),
  alone: List<(Aspect, Direction, Int)> = [],  // With the server, each time that one was alone.
}

fn gather(batch: [Replies]) -> Map<Keys, Facts> {
  var all = Map<Keys, Facts>()
  for replies in batch {
    var paths = Set<Keys>()
    paths.add([])
    for reply in replies {
      for outer, fields in reply {
        paths.add([outer])
        for inner, _ in fields { paths.add([outer, inner]) }
      }
    }

    pairs = [(0, 1), (0, 2), (1, 2)]
    for at in paths {
      if not pairs.any(((a, b)) => is_compared(replies[a], replies[b], at)) { continue }
      edit facts = all.get_or_insert(at, Facts {})
      facts.seen += 1
      facts.in_both_old_copies += Int(has(replies[0], at) and has(replies[1], at))
      holders = replies.filter(reply => has(reply, at))
      if holders.size > 1 and holders.any(reply => key_count(reply, at) > 0) {
        facts.as_object += 1
      }

      for aspect in aspects {
        apart = pairs.map(((a, b)) => distance(replies[a], replies[b], at, aspect))
        (old_pair, first, second) = (apart[0], apart[1], apart[2])
        edit counts = facts.counts.get_or_insert(aspect, Counts {})
        counts.old_differed += Int(old_pair > 0)
        counts.new_differed += Int(
          if old_pair > 0 { min(first, second) > 0 } else { first + second > 0 }
        )
        counts.first_old_stood_out += Int(second < old_pair and second < first)
        counts.second_old_stood_out += Int(first < old_pair and first < second)
        counts.new_stood_out += Int(old_pair < first and old_pair < second)
        for server, reply in replies {
          if replies.count(other => is_blank_against(reply, other, at, aspect)) == 2 {
            facts.alone.push((aspect, :blank, server))
          }

          if replies.count(other => is_blank_against(other, reply, at, aspect)) == 2 {
            facts.alone.push((aspect, :filled, server))
          }
        }
      }
    }
  }

  all
}

// A path as the report shows it, and with a `*` only for the keys that have no history.
// That can differ between the last key's presence and what it holds.
type Names { shown: Keys, of_presence: Keys, of_contents: Keys }

fn Names.own(self, aspect: Aspect) -> Keys {
  if aspect is :presence { @of_presence } else { @of_contents }
}

fn name_paths(all: Map<Keys, Facts>, interchangeable: [Text]) -> Map<Keys, Names> {
  var names = Map<Keys, Names>()
  names[[]] = Names { shown: [], of_presence: [], of_contents: [] }
  for depth in 1..=2 {
    level = all.keys().filter(at => at.size == depth)
    for shown, paths in level.group_by(at => copy names[at[..depth - 1]].shown) {
      var objects = 0, seen = Map<Text, Int>(), in_one_old_copy = Map<Text, Int>()
      for at, facts in all {
        if at.size == depth - 1 and names[at].shown == shown { objects += facts.as_object }
      }

      for at in paths {
        seen.get_or_insert(at[depth - 1], 0) += all[at].seen
        in_one_old_copy.get_or_insert(at[depth - 1], 0) += all[at].counts[:presence].old_differed
      }

      rare = seen.keys().filter(key => 2 * seen[key] <= objects)
      ids = rare.filter(key => key.chars.any(char => char is '0'..='9'))
      words = rare.filter(key => not ids.has(key))
      once = rare.filter(key => seen[key] == 1)
      made_up = words.count(key => once.has(key) and in_one_old_copy[key] == 1)
      average = seen.values().sum() / objects

      for at in paths {
        key = at[depth - 1]
        as_id = ids.has(key) and ids.size >= 4
        as_word = words.has(key) and words.size >= 16 and words.size >= 5 * average
        lacks_history_if_once = as_id or (words.has(key) and made_up >= 8)
        has_no_history =
          interchangeable.has(written(shown + ["*"])) or (once.has(key) and lacks_history_if_once)
        is_collapsed = has_no_history or as_id or as_word
        both_had = paths.any(each => each[depth - 1] == key and all[each].in_both_old_copies > 0)
        holds_no_history =
          has_no_history or (is_collapsed and not both_had and lacks_history_if_once)
        above = names[at[..depth - 1]].of_contents
        names[at] = Names {
          shown: shown + [if is_collapsed { "*" } else { key }],
          of_presence: above + [if has_no_history { "*" } else { key }],
          of_contents: above + [if holds_no_history { "*" } else { key }],
        }
      }
    }
  }

  names
}

fn total(paths: [Keys], all: Map<Keys, Facts>, aspect: Aspect) -> Counts {
  each_path = paths.map(at => all[at].counts[aspect])
  Counts {
    old_differed: each_path.sum(each => each.old_differed),
    new_differed: each_path.sum(each => each.new_differed),
    first_old_stood_out: each_path.sum(each => each.first_old_stood_out),
    second_old_stood_out: each_path.sum(each => each.second_old_stood_out),
    new_stood_out: each_path.sum(each => each.new_stood_out),
  }
}

fn is_unexplained(counts: Counts) -> Bool { counts.old_differed == 0 and counts.new_differed > 0 }

// The score of one path. That of several can be lower, if they move together.
fn score(counts: Counts) -> F64 {
  formula(counts.new_stood_out, max(counts.first_old_stood_out, counts.second_old_stood_out))
}

fn formula(n: Int, m: Int) -> F64 {
  if n > m { F64(n - m) / F64(n + m).sqrt() } else { 0.0 }
}

// The directions in which these paths reach the threshold, unless they move together.
fn sides(paths: [Keys], all: Map<Keys, Facts>, aspect: Aspect, threshold: F64) -> List<OneSided> {
  Direction.all.filter_map(direction => {
    times = [0, 1, 2].map(server => {
      paths.sum(at => all[at].alone.count(each => each == (aspect, direction, server)))
    })

    side = OneSided { direction, new_alone: times[2], old_alone: max(times[0], times[1]) }
    if formula(side.new_alone, side.old_alone) >= threshold { side } else { none }
  })
}

fn as_json(reply: Reply) -> Text {
  object(reply.map((outer, fields) => (outer, object(fields.map((key, n) => (key, "{n}"))))))
}

fn object(members: [(Text, Text)]) -> Text {
  `{` + members.map(((key, value)) => "\"{key}\": {value}").join(",") + `}`
}

fn summary_of(batch: [Replies]) -> Summary {
  var summary = Summary.new()
  for replies in batch {
    summary.add(Triple {
      request: "",
      first_old: as_json(replies[0]),
      second_old: as_json(replies[1]),
      new: as_json(replies[2]),
    })
  }

  summary
}

fn expect_as_modeled(batch: [Replies], options: Options) {
  // The halves are merged backwards, which mustn't matter.
  var summary = summary_of(batch[batch.size / 2..])
  summary.merge(Summary.from_json(summary_of(batch[..batch.size / 2]).to_json()))
  report = summary.report(options)
  expect report.suspects.all(finding => finding.verdict is not :noise)
  expect report.noise.all(finding => finding.verdict is :noise)

  var findings = Map.of(report.suspects + report.noise, each => ((each.path, each.aspect), each))
  all = gather(batch)
  names = name_paths(all, options.interchangeable)
  pools = all.keys().group_by(at => copy names[at].shown)
  for shown, paths in pools {
    has_changing_keys = pools.has(shown + ["*"])
    for aspect in aspects {
      counts = total(paths, all, aspect)
      found = findings.swap_remove((written(shown), aspect))
      expect (found is not none)
        == (counts != Counts {} and (has_changing_keys or aspect is not :key_count))
      finding = found else continue
      expect finding.counts == counts and finding.seen == paths.sum(at => all[at].seen)

      by_key = paths
        .filter(at => names[at].own(aspect) != shown)
        .group_by(at => names[at].own(aspect))
        .values()
      reaches = by_key.filter(group => score(total(group, all, aspect)) >= options.threshold)
      has_agreed_key = by_key.any(group => is_unexplained(total(group, all, aspect)))
      expect (finding.verdict is :always_agreed) == is_unexplained(counts)
      match finding.verdict {
        :always_agreed => {}
        :beyond_noise => expect score(counts) >= options.threshold
        :agreed_for_key => expect has_agreed_key
        :beyond_noise_for_key => expect not has_agreed_key and not reaches.is_empty()
        :one_sided | :noise => {
          expect not has_agreed_key and reaches.all(group => group.size > 1)
          expect paths.size > 1 or score(counts) < options.threshold
        }
      }

      judged = by_key + [paths]
      expect (finding.verdict is :one_sided) == (finding.one_sided is not none)
      if finding.one_sided is some(side) {
        expect judged.any(group => sides(group, all, aspect, options.threshold).has(side))
      } else if finding.verdict is :noise {
        expect judged.all(
          group => group.size > 1 or sides(group, all, aspect, options.threshold).is_empty()
        )
      }
    }

    // What the unmatched keys hold isn't modeled, as they're paired by a guess.
    if has_changing_keys {
      findings.retain((site, _) => not site.0.starts_with(written(shown + ["?"])))
    }
  }

  expect findings.is_empty()
}

// How the objects at one level get their keys. The numbers fall on both sides of each limit.
type Style { fields: Int, ids: Int, words: Int, made_up_chance: F64 }

fn draw_style(edit rng: random.Rng) -> Style {
  Style {
    fields: rng.below(3),
    ids: [0, 0, 3, 4, 6, 40][rng.below(6)],
    words: [0, 0, 3, 16, 24][rng.below(5)],
    made_up_chance: [0.0, 0.0, 0.1, 0.4][rng.below(4)],
  }
}

fn Style.keys(self, edit rng: random.Rng) -> Keys {
  var keys = List.filled_by(@fields, at => "field_{word(at)}")
  if @ids > 0 { keys.push("u{rng.below(@ids)}") }
  if @words > 0 { keys.push(word(rng.below(@words))) }
  keys
}

// The keys that one copy has, of those that the request asks for.
fn Style.kept(self, keys: [Text], loss: F64, edit rng: random.Rng) -> Keys {
  var kept = keys.filter(_ => not rng.chance(loss))
  if rng.chance(@made_up_chance) { kept.push(word(rng.between(26, 600))) }
  kept
}

fn draw_batch(edit rng: random.Rng) -> List<Replies> {
  (outer, inner) = (draw_style(edit rng), draw_style(edit rng))
  loss = [0.0, 0.03, 0.3][rng.below(3)]
  fault = [0.02, 0.1, 0.7][rng.below(3)]
  var noise = Map<(Text, Text), F64>()
  List.filled_by(rng.between(1, 40), _ => {
    asked = Map.of(outer.keys(edit rng), key => (key, inner.keys(edit rng)))
    var replies: Replies = [Map(), Map(), Map()]
    for server, edit reply in replies {
      for key in outer.kept(asked.keys(), loss, edit rng) {
        reply[key] = Map.of(inner.kept(asked.get(key) else [], loss, edit rng), field => {
          chance = noise.get_or_insert((key, field), [0.0, 0.1, 0.5][rng.below(3)])
          is_faulty = server == 2 and chance < 0.5 and rng.chance(fault)
          (field, Int(is_faulty or rng.chance(chance)))
        })
      }
    }

    replies
  })
}

test "collapsed paths, their counts and their verdicts agree with the model" (seed: Int) {
  var rng = random.new(seed)
  declared: List<Text> = ["$.*", "$.*.*", "$.field_aa.*"]
  options = Options {
    threshold: if rng.chance(0.5) { 1.5 } else { 3.0 },
    interchangeable: declared.filter(_ => rng.chance(0.15)),
  }

  expect_as_modeled(draw_batch(edit rng), options)
}
