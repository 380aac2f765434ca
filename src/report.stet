// Weighs the new version's disagreements against those of the old copies.

import ./collapse { Collapsed, Placement }
import ./diff { Aspect, Site }
import ./evidence { Evidence }
import ./path { is_within }
import ./pool { Leaning, OneSided, Pool, SuspectItem, Verdict }
import ./printing
import ./rules
import ./tally { Counts, Sample, Tally }
import ./unused { Unused }

pub type Threshold = F64 where it > 0.0

pub data Options {
  // The score at which a noisy path becomes a suspect. By chance alone, about one noisy path in a
  // thousand reaches 3.
  threshold: Threshold = 3.0,

  // Paths such as `$.users.*`, whose keys you know to be alike. All of them are collapsed, however
  // few there are, and noise under one counts as noise under every other. A path such as
  // `$.ads[]` says the same of its items' names.
  interchangeable: List<Text> = [],

  // Paths such as `$.took_ms`, which you know to vary. A suspect at or below one goes with the
  // noise, unless the new version differed where the old copies always agreed.
  muted: List<Text> = [],
}

// On a collapsed path, `seen` and `counts` take a request once for each of its keys or names.
pub data Finding {
  path: Text,
  aspect: Aspect,
  verdict: Verdict,
  score: F64,  // How strong the evidence against the new version is, in standard deviations.
  seen: Size,  // How many requests had the path.
  counts: Counts,
  samples: List<Sample>,
  one_sided: OneSided? = none,  // Only for the verdict of that name.

  // The named items that are suspects by themselves, from the one that differed most often.
  items: List<SuspectItem> = [],
  is_muted: Bool = false,  // It's noise only because a muted path covers it.
}

pub data Report {
  requests: Size,
  suspects: List<Finding>,    // What the new version adds, with the strongest evidence first.
  noise: List<Finding>,       // What else varies, in the same order.
  unused: List<Unused> = [],  // Probably mistyped. They're in order as text.
}

pub Report is Shown {
  fn text(self) -> Text { printing.text_of(self) }
}

pub fn build(evidence: Evidence, options: Options) -> Report {
  claim every site, tally in evidence.tallies {
    if tally.new_differed > 0 and is_always_judged(site) {
      is_suspected(result, site) or is_explained(result, site, evidence, options)
    }
  }

  claim every finding in result.noise {
    finding.counts.old_differed > 0 or finding.counts.new_differed == 0
  }

  claim if is_blameless(evidence) { result.suspects.is_empty() }

  collapsed = collapse.collapse(evidence, options.interchangeable)
  var report = weigh(evidence, collapsed, options.threshold, Set.of(options.muted))
  report.unused = unused.find(evidence, collapsed, options)
  report
}

// The rest only matter among changing keys, and are left out elsewhere.
pub spec fn is_always_judged(site: Site) -> Bool {
  site.aspect is not :key_count and not rules.is_among_unmatched_keys(site.path)
}

pub spec fn is_blameless(evidence: Evidence) -> Bool {
  every _, tally in evidence.tallies { tally.is_blameless() }
}

spec fn Finding.covers(self, site: Site) -> Bool {
  @aspect == site.aspect and rules.stands_for(@path, site.path)
}

pub spec fn is_suspected(report: Report, site: Site) -> Bool {
  any finding in report.suspects { finding.covers(site) }
}

// Whether the site is listed as noise, together with one that shares its aspect and its history and
// on which the old copies disagreed.
pub spec fn is_explained(report: Report, site: Site, evidence: Evidence, options: Options) -> Bool {
  any finding in report.noise {
    finding.covers(site) and any other, tally in evidence.tallies {
      tally.old_differed > 0
        and finding.covers(other)
        and rules.shares_history(
          site.path,
          other.path,
          rules.subject_of(site.aspect),
          evidence.seen,
          options.interchangeable,
        )
    }
  }
}

fn weigh(
  evidence: Evidence,
  collapsed: Collapsed,
  threshold: Threshold,
  muted: Set<Text>,
) -> Report {
  // Nothing is called noise unless the old copies have disagreed there.
  claim every finding in result.noise {
    finding.counts.old_differed > 0 or finding.counts.new_differed == 0
  }

  claim every site, _ in evidence.tallies { collapsed.placements.has(site.path) }

  // A difference is reported, unless the old copies disagreed on a path that is judged with it.
  claim every site, tally in evidence.tallies {
    if tally.new_differed > 0 and collapsed.placed(site) is some(placement) {
      shown = Site { path: placement.path, aspect: site.aspect }
      has(result.suspects, shown)
        or (has(result.noise, shown)
          and has_background(evidence, collapsed, shown, part_of(placement)))
    }
  }

  claim if is_blameless(evidence) { result.suspects.is_empty() }

  // Muting loses and adds no finding, and leaves alone each one that it doesn't cover.
  claim result.suspects.size + result.noise.size == pools(evidence, collapsed).size
  claim every site, each in pools(evidence, collapsed) {
    judged = judge(site, each, collapsed.seen[site.path].requests, threshold)
    is_covered = any top in muted { rules.is_at_or_below(site.path, top) }
    lists(if judged.verdict is :noise { result.noise } else { result.suspects }, judged)
      or (is_covered and judged.verdict is not :noise and lists(result.noise, as_muted(judged)))
  }

  var findings = pools(evidence, collapsed).map((site, each) => {
    finding = judge(site, each, collapsed.seen[site.path].requests, threshold)
    mute(finding, each, muted)
  })

  findings.sort_by(each => {
    (-each.score, -each.counts.new_differed, each.path[..], Int(each.aspect))
  })

  Report {
    requests: evidence.requests,
    suspects: findings.filter(finding => finding.verdict is not :noise),
    noise: findings.filter(finding => finding.verdict is :noise),
  }
}

spec fn has(findings: [Finding], site: Site) -> Bool {
  any finding in findings { finding.path == site.path and finding.aspect == site.aspect }
}

spec fn lists(findings: [Finding], finding: Finding) -> Bool {
  any each in findings { identical(each, finding) }
}

spec fn as_muted(finding: Finding) -> Finding {
  Finding { ..finding, verdict: :noise, one_sided: none, items: [], is_muted: true }
}

// The part of its pool by which a path is judged, or none for the whole.
spec fn part_of(placement: Placement) -> Text? {
  if placement.own_path == placement.path { none } else { placement.own_path }
}

// Whether the old copies disagreed anywhere in this part of a collapsed path.
spec fn has_background(evidence: Evidence, collapsed: Collapsed, shown: Site, part: Text?) -> Bool {
  any site, tally in evidence.tallies {
    site.aspect == shown.aspect
      and tally.old_differed > 0
      and collapsed.placed(site) is some(placement)
      and placement.path == shown.path
      and (part is none or part == part_of(placement))
  }
}

fn pools(evidence: Evidence, collapsed: Collapsed) -> Map<Site, Pool> {
  claim every site, _ in evidence.tallies { collapsed.placements.has(site.path) }
  claim every site, tally in evidence.tallies { is_pooled(site, tally, collapsed, result) }
  claim every shown, each in result {
    every part: Text? {
      if each.old_differed(part) > 0 { has_background(evidence, collapsed, shown, part) }
    }
  }

  claim if is_blameless(evidence) {
    every _, each in result { each.is_blameless() }
  }

  var found = Map<Site, Pool>()
  for site, tally in evidence.tallies {
    invariant every done, done_tally in evidence.tallies {
      _rest.has(done)
        or (collapsed.placements.has(done.path) and is_pooled(done, done_tally, collapsed, found))
    }

    invariant every shown, each in found {
      every part: Text? {
        if each.old_differed(part) > 0 { has_background(evidence, collapsed, shown, part) }
      }
    }

    invariant if is_blameless(evidence) {
      every _, each in found { each.is_blameless() }
    }

    placement = collapsed.placement(site) else continue
    edit each = found.get_or_insert_by(Site { path: placement.path, aspect: site.aspect }, () => {
      Pool { named_levels: collapsed.named_levels(placement.path) }
    })

    own_path: Str? = if placement.own_path == placement.path { none } else { placement.own_path }
    each.add(tally, placement.path, own_path)
  }

  found
}

spec fn is_pooled(site: Site, tally: Tally, collapsed: Collapsed, found: Map<Site, Pool>) -> Bool {
  placement = collapsed.placed(site) else return true
  found.get(Site { path: placement.path, aspect: site.aspect }) is some(each)
    and each.new_differed(part_of(placement)) >= tally.new_differed
}

fn judge(site: Site, pooled: Pool, seen: Size, threshold: Threshold) -> Finding {
  verdict = pooled.verdict(threshold)
  finding = Finding {
    path: site.path,
    aspect: site.aspect,
    verdict,
    score: pooled.score(threshold),
    seen,
    counts: pooled.all.tally.counts(),
    samples: pooled.samples(verdict, threshold),
    items: pooled.suspect_items(threshold),
  }

  if verdict is not :noise { return finding }
  Leaning { one_sided, score, samples } = pooled.leaning(threshold) else return finding
  Finding { ..finding, verdict: :one_sided, score, samples, one_sided }
}

// Muting is for what's known to vary. Where the old copies always agreed, a difference is never
// dismissed as noise.
fn mute(take finding: Finding, pooled: Pool, muted: Set<Text>) -> Finding {
  if muted.is_empty() or finding.verdict is :noise { return finding }
  if not is_within(finding.path, muted) or pooled.has_unexplained() { return finding }
  Finding { ..finding, verdict: :noise, one_sided: none, items: [], is_muted: true }
}
