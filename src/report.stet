// Weighs the new version's disagreements against those of the old copies.

import ./collapse { Collapsed, Placement }
import ./diff { Aspect, Site }
import ./evidence { Evidence }
import ./path { is_within }
import ./pool { Leaning, OneSided, Pool, SuspectItem, Verdict }
import ./rules
import ./tally { Counts, Sample, Tally }

pub type Threshold = F64 where it > 0.0

pub data Options {
  // The score at which a noisy path becomes a suspect. By chance alone, about one noisy path in a
  // thousand reaches 3.
  threshold: Threshold = 3.0,

  // Paths such as `$.users.*`, whose keys you know to be alike. All of them are collapsed, however
  // few there are, and noise under one counts as noise under every other. A path such as
  // `$.ads[]` says the same of its items' names.
  interchangeable: List<Text> = [],

  // Paths such as `$.took_ms`, which you know to vary. A suspect at or below one goes with the
  // noise, unless the new version differed where the old copies always agreed.
  muted: List<Text> = [],
}

// On a collapsed path, `seen` and `counts` take a request once for each of its keys or names.
pub data Finding {
  path: Text,
  aspect: Aspect,
  verdict: Verdict,
  score: F64,  // How strong the evidence against the new version is, in standard deviations.
  seen: Size,  // How many requests had the path.
  counts: Counts,
  samples: List<Sample>,
  one_sided: OneSided? = none,  // Only for the verdict of that name.

  // The named items that are suspects by themselves, from the one that differed most often.
  items: List<SuspectItem> = [],
  is_muted: Bool = false,  // It's noise only because a muted path covers it.
}

// An identity that named no item, or an interchangeable or muted path that matched nothing.
pub data Unused {
  path: Text,
  field: Text? = none,  // Only an identity has one.
}

pub Unused is Shown {
  fn text(self) -> Text {
    if @field is some(field) { "{@path} by {field}" } else { @path }
  }
}

pub data Report {
  requests: Size,
  suspects: List<Finding>,    // What the new version adds, with the strongest evidence first.
  noise: List<Finding>,       // What else varies, in the same order.
  unused: List<Unused> = [],  // Probably mistyped. They're in order as text.
}

pub fn build(evidence: Evidence, options: Options) -> Report {
  claim every site, tally in evidence.tallies {
    if tally.new_differed > 0 and is_always_judged(site) {
      is_suspected(result, site) or is_explained(result, site, evidence, options)
    }
  }

  claim every finding in result.noise {
    finding.counts.old_differed > 0 or finding.counts.new_differed == 0
  }

  claim if is_blameless(evidence) { result.suspects.is_empty() }

  collapsed = collapse.collapse(evidence, options.interchangeable)
  var report = weigh(evidence, collapsed, options.threshold, Set.of(options.muted))
  report.unused = unused(evidence, collapsed, options)
  report
}

fn unused(evidence: Evidence, collapsed: Collapsed, options: Options) -> List<Unused> {
  var found = List<Unused>()
  for written, usage in evidence.identities {
    if usage.used == 0 {
      found.push(Unused { path: written.path, field: written.field })
    }
  }

  for path in options.interchangeable {
    can_match = path.ends_with(".*") or path.ends_with("[]")
    if not (can_match and collapsed.seen.has(path)) { found.push(Unused { path }) }
  }

  // If a path was compared, so was each one above it.
  for path in options.muted {
    if not collapsed.seen.has(path) { found.push(Unused { path }) }
  }

  // A key can have " by " in it, so two of these can have the same text.
  found.sort_by(each => ("{each}", each.path.size))
  found.dedup()
  found
}

// The rest only matter among changing keys, and are left out elsewhere.
pub spec fn is_always_judged(site: Site) -> Bool {
  site.aspect is not :key_count and not rules.is_among_unmatched_keys(site.path)
}

pub spec fn is_blameless(evidence: Evidence) -> Bool {
  every _, tally in evidence.tallies { tally.is_blameless() }
}

spec fn Finding.covers(self, site: Site) -> Bool {
  @aspect == site.aspect and rules.stands_for(@path, site.path)
}

pub spec fn is_suspected(report: Report, site: Site) -> Bool {
  any finding in report.suspects { finding.covers(site) }
}

// Whether the site is listed as noise, together with one that shares its aspect and its history and
// on which the old copies disagreed.
pub spec fn is_explained(report: Report, site: Site, evidence: Evidence, options: Options) -> Bool {
  any finding in report.noise {
    finding.covers(site) and any other, tally in evidence.tallies {
      tally.old_differed > 0
        and finding.covers(other)
        and rules.shares_history(
          site.path,
          other.path,
          rules.subject_of(site.aspect),
          evidence.seen,
          options.interchangeable,
        )
    }
  }
}

fn weigh(
  evidence: Evidence,
  collapsed: Collapsed,
  threshold: Threshold,
  muted: Set<Text>,
) -> Report {
  // Nothing is called noise unless the old copies have disagreed there.
  claim every finding in result.noise {
    finding.counts.old_differed > 0 or finding.counts.new_differed == 0
  }

  claim every site, _ in evidence.tallies { collapsed.placements.has(site.path) }

  // A difference is reported, unless the old copies disagreed on a path that is judged with it.
  claim every site, tally in evidence.tallies {
    if tally.new_differed > 0 and collapsed.placed(site) is some(placement) {
      shown = Site { path: placement.path, aspect: site.aspect }
      has(result.suspects, shown)
        or (has(result.noise, shown)
          and has_background(evidence, collapsed, shown, part_of(placement)))
    }
  }

  claim if is_blameless(evidence) { result.suspects.is_empty() }

  // Muting loses and adds no finding, and leaves alone each one that it doesn't cover.
  claim result.suspects.size + result.noise.size == pools(evidence, collapsed).size
  claim every site, each in pools(evidence, collapsed) {
    judged = judge(site, each, collapsed.seen[site.path].requests, threshold)
    is_covered = any top in muted { rules.is_at_or_below(site.path, top) }
    lists(if judged.verdict is :noise { result.noise } else { result.suspects }, judged)
      or (is_covered and judged.verdict is not :noise and lists(result.noise, as_muted(judged)))
  }

  var findings = pools(evidence, collapsed).map((site, each) => {
    finding = judge(site, each, collapsed.seen[site.path].requests, threshold)
    mute(finding, each, muted)
  })

  findings.sort_by(each => {
    (-each.score, -each.counts.new_differed, each.path[..], Int(each.aspect))
  })

  Report {
    requests: evidence.requests,
    suspects: findings.filter(finding => finding.verdict is not :noise),
    noise: findings.filter(finding => finding.verdict is :noise),
  }
}

spec fn has(findings: [Finding], site: Site) -> Bool {
  any finding in findings { finding.path == site.path and finding.aspect == site.aspect }
}

spec fn lists(findings: [Finding], finding: Finding) -> Bool {
  any each in findings { identical(each, finding) }
}

spec fn as_muted(finding: Finding) -> Finding {
  Finding { ..finding, verdict: :noise, one_sided: none, items: [], is_muted: true }
}

// The part of its pool by which a path is judged, or none for the whole.
spec fn part_of(placement: Placement) -> Text? {
  if placement.own_path == placement.path { none } else { placement.own_path }
}

// Whether the old copies disagreed anywhere in this part of a collapsed path.
spec fn has_background(evidence: Evidence, collapsed: Collapsed, shown: Site, part: Text?) -> Bool {
  any site, tally in evidence.tallies {
    site.aspect == shown.aspect
      and tally.old_differed > 0
      and collapsed.placed(site) is some(placement)
      and placement.path == shown.path
      and (part is none or part == part_of(placement))
  }
}

fn pools(evidence: Evidence, collapsed: Collapsed) -> Map<Site, Pool> {
  claim every site, _ in evidence.tallies { collapsed.placements.has(site.path) }
  claim every site, tally in evidence.tallies { is_pooled(site, tally, collapsed, result) }
  claim every shown, each in result {
    every part: Text? {
      if each.old_differed(part) > 0 { has_background(evidence, collapsed, shown, part) }
    }
  }

  claim if is_blameless(evidence) {
    every _, each in result { each.is_blameless() }
  }

  var found = Map<Site, Pool>()
  for site, tally in evidence.tallies {
    invariant every done, done_tally in evidence.tallies {
      _rest.has(done)
        or (collapsed.placements.has(done.path) and is_pooled(done, done_tally, collapsed, found))
    }

    invariant every shown, each in found {
      every part: Text? {
        if each.old_differed(part) > 0 { has_background(evidence, collapsed, shown, part) }
      }
    }

    invariant if is_blameless(evidence) {
      every _, each in found { each.is_blameless() }
    }

    placement = collapsed.placement(site) else continue
    edit each = found.get_or_insert_by(Site { path: placement.path, aspect: site.aspect }, () => {
      Pool { named_levels: collapsed.named_levels(placement.path) }
    })

    own_path: Str? = if placement.own_path == placement.path { none } else { placement.own_path }
    each.add(tally, placement.path, own_path)
  }

  found
}

spec fn is_pooled(site: Site, tally: Tally, collapsed: Collapsed, found: Map<Site, Pool>) -> Bool {
  placement = collapsed.placed(site) else return true
  found.get(Site { path: placement.path, aspect: site.aspect }) is some(each)
    and each.new_differed(part_of(placement)) >= tally.new_differed
}

fn judge(site: Site, pooled: Pool, seen: Size, threshold: Threshold) -> Finding {
  verdict = pooled.verdict(threshold)
  finding = Finding {
    path: site.path,
    aspect: site.aspect,
    verdict,
    score: pooled.score(threshold),
    seen,
    counts: pooled.all.tally.counts(),
    samples: pooled.samples(verdict, threshold),
    items: pooled.suspect_items(threshold),
  }

  if verdict is not :noise { return finding }
  Leaning { one_sided, score, samples } = pooled.leaning(threshold) else return finding
  Finding { ..finding, verdict: :one_sided, score, samples, one_sided }
}

// Muting is for what's known to vary. Where the old copies always agreed, a difference is never
// dismissed as noise.
fn mute(take finding: Finding, pooled: Pool, muted: Set<Text>) -> Finding {
  if muted.is_empty() or finding.verdict is :noise { return finding }
  if not is_within(finding.path, muted) or pooled.has_unexplained() { return finding }
  Finding { ..finding, verdict: :noise, one_sided: none, items: [], is_muted: true }
}

pub Report is Shown {
  fn text(self) -> Text {
    suspects = @suspects.size.with_noun("suspect", "suspects")
    var out = "{suspects} in {@requests.with_noun("request", "requests")}\n"
    for at, finding in @suspects { out.add("\n{at + 1}. {describe(finding)}") }

    if not @noise.is_empty() { out.add("\nNoise\n") }
    for finding in @noise {
      mark = if finding.is_muted { " (muted)" } else { "" }
      out.add("   {title(finding)}: {counts_text(finding)}{mark}\n")
    }

    if not @unused.is_empty() { out.add("\nUnused\n") }
    for each in @unused { out.add("   {printable("{each}")}\n") }
    out
  }
}

const max_printed_items = 5

fn describe(finding: Finding) -> Text {
  var out = "{title(finding)}: {reason(finding)} (score {finding.score.to_fixed(1)})\n"
  out.add("   {counts_text(finding)}\n")
  for sample in finding.samples {
    place = if sample.path == finding.path { "" } else { " at {sample.path}" }
    change = "{sample.old_value} -> {sample.new_value}"
    out.add("   {printable("{sample.request}{place}: {change}")}\n")
  }

  for item in finding.items.first_items(max_printed_items) {
    out.add("   {item.path}: new differed {item.new_differed}\n")
  }

  more = finding.items.size - max_printed_items
  if more > 0 {
    out.add("   and {more.with_noun("more item", "more items")}\n")
  }

  out
}

fn title(finding: Finding) -> Text { "{finding.path} ({finding.aspect.name.replace("_", " ")})" }

fn reason(finding: Finding) -> Text {
  counts = finding.counts
  match finding.verdict {
    :always_agreed => "the old copies always agreed"
    :agreed_for_key => "the old copies always agreed under these keys"
    :beyond_noise => "new stood out {counts.new_stood_out} times, against {counts.old_stood_out()}"
    :beyond_noise_for_key => "new stood out too often under these keys"
    :one_sided => {
      side = finding.one_sided else return "new was alone too often"
      "new was alone {side.direction.name} {side.new_alone} times, against {side.old_alone}"
    }
    :noise => "noise"
  }
}

fn counts_text(finding: Finding) -> Text {
  counts = finding.counts
  "seen {finding.seen}, old differed {counts.old_differed}, new differed {counts.new_differed}"
}

// Requests and replies come from outside, and mustn't be able to forge a line or drive a terminal.
fn printable(text: Str) -> Text {
  var out = ""
  for char in text.chars {
    out.push_char(if char.is_unsafe_to_print() or char is '\n' | '\t' { '\u{fffd}' } else { char })
  }

  out
}
