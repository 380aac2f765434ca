// Weighs the new version's disagreements against those of the old copies.

import ./collapse { Collapsed }
import ./diff { Site }
import ./evidence { Evidence }
import ./judging { Finding, Threshold, judge, mute, rank }
import ./pooling { has_background, part_of, pools }
import ./printing
import ./promises {
  as_muted, has, is_always_judged, is_blameless, is_explained, is_suspected, lists,
}
import ./rules
import ./unused { Unused }

pub data Options {
  // The score at which a noisy path becomes a suspect. By chance alone, about one noisy path in a
  // thousand reaches 3.
  threshold: Threshold = 3.0,

  // Paths such as `$.users.*`, whose keys you know to be alike. All of them are collapsed, however
  // few there are, and noise under one counts as noise under every other. A path such as
  // `$.ads[]` says the same of its items' names.
  interchangeable: List<Text> = [],

  // Paths such as `$.took_ms`, which you know to vary. A suspect at or below one goes with the
  // noise, unless the new version differed where the old copies always agreed.
  muted: List<Text> = [],
}

pub data Report {
  requests: Size,
  suspects: List<Finding>,    // What the new version adds, with the strongest evidence first.
  noise: List<Finding>,       // What else varies, in the same order.
  unused: List<Unused> = [],  // Probably mistyped. They're in order as text.
}

pub Report is Shown {
  fn text(self) -> Text { printing.text_of(self) }
}

pub fn build(evidence: Evidence, options: Options) -> Report {
  claim every site, tally in evidence.tallies {
    if tally.new_differed > 0 and is_always_judged(site) {
      is_suspected(result, site) or is_explained(result, site, evidence, options)
    }
  }

  claim every finding in result.noise {
    finding.counts.old_differed > 0 or finding.counts.new_differed == 0
  }

  claim if is_blameless(evidence) { result.suspects.is_empty() }

  collapsed = collapse.collapse(evidence, options.interchangeable)
  var report = weigh(evidence, collapsed, options.threshold, Set.of(options.muted))
  report.unused = unused.find(evidence, collapsed, options)
  report
}

// Pools the paths that are collapsed into one, and judges, mutes and ranks the pools.
fn weigh(
  evidence: Evidence,
  collapsed: Collapsed,
  threshold: Threshold,
  muted: Set<Text>,
) -> Report {
  // Nothing is called noise unless the old copies have disagreed there.
  claim every finding in result.noise {
    finding.counts.old_differed > 0 or finding.counts.new_differed == 0
  }

  claim every site, _ in evidence.tallies { collapsed.placements.has(site.path) }

  // A difference is reported, unless the old copies disagreed on a path that is judged with it.
  claim every site, tally in evidence.tallies {
    if tally.new_differed > 0 and collapsed.placed(site) is some(placement) {
      shown = Site { path: placement.path, aspect: site.aspect }
      has(result.suspects, shown)
        or (has(result.noise, shown)
          and has_background(evidence, collapsed, shown, part_of(placement, site.aspect)))
    }
  }

  claim if is_blameless(evidence) { result.suspects.is_empty() }

  // Muting loses and adds no finding, and leaves alone each one that it doesn't cover.
  claim result.suspects.size + result.noise.size == pools(evidence, collapsed).size
  claim every site, each in pools(evidence, collapsed) {
    judged = judge(site, each, collapsed.seen[site.path].requests, threshold)
    is_covered = any top in muted { rules.is_at_or_below(site.path, top) }
    lists(if judged.verdict is :noise { result.noise } else { result.suspects }, judged)
      or (is_covered and judged.verdict is not :noise and lists(result.noise, as_muted(judged)))
  }

  var findings = pools(evidence, collapsed).map((site, each) => {
    finding = judge(site, each, collapsed.seen[site.path].requests, threshold)
    mute(finding, each, muted)
  })

  prove every finding in findings {
    if finding.verdict is :noise {
      finding.counts.old_differed > 0 or finding.counts.new_differed == 0
    }
  }

  findings.sort_by(finding => rank(finding))
  Report {
    requests: evidence.requests,
    suspects: findings.filter(finding => finding.verdict is not :noise),
    noise: findings.filter(finding => finding.verdict is :noise),
  }
}
