// Weighs the new version's disagreements against those of the old copies.

import ./collapse { Collapsed }
import ./diff { Aspect, Site }
import ./evidence { Evidence }
import ./pool { Pool, Verdict }
import ./tally { Counts, Sample }

pub type Threshold = F64 where it > 0.0

pub data Options {
  // The score at which a noisy path becomes a suspect. By chance alone, about one noisy path in a
  // thousand reaches 3.
  threshold: Threshold = 3.0,

  // Paths such as `$.users.*`, whose keys you know to be alike. All of them are collapsed, however
  // few there are, and noise under one counts as noise under every other.
  interchangeable: List<Text> = [],
}

// On a collapsed path, `seen` and `counts` take a request once for each of its keys.
pub data Finding {
  path: Text,
  aspect: Aspect,
  verdict: Verdict,
  score: F64,  // How strong the evidence against the new version is, in standard deviations.
  seen: Size,  // How many requests had the path.
  counts: Counts,
  samples: List<Sample>,
}

pub data Report {
  requests: Size,
  suspects: List<Finding>,  // What the new version adds, with the strongest evidence first.
  noise: List<Finding>,     // What else varies, in the same order.
}

pub fn build(evidence: Evidence, options: Options) -> Report {
  collapsed = collapse.collapse(evidence, options.interchangeable)
  var findings = pools(evidence, collapsed).map((site, each) => {
    judge(site, each, collapsed.seen[site.path].requests, options.threshold)
  })

  findings.sort_by(
    each => (-each.score, -each.counts.new_differed, each.path[..], Int(each.aspect))
  )
  Report {
    requests: evidence.requests,
    suspects: findings.filter(finding => finding.verdict is not :noise),
    noise: findings.filter(finding => finding.verdict is :noise),
  }
}

fn pools(evidence: Evidence, collapsed: Collapsed) -> Map<Site, Pool> {
  var found = Map<Site, Pool>()
  for site, tally in evidence.tallies {
    placement = collapsed.placement(site) else continue
    edit each = found.get_or_insert(Site { path: placement.path, aspect: site.aspect }, Pool {})
    each.add(tally, placement.is_anonymous)
  }

  found
}

fn judge(site: Site, pooled: Pool, seen: Size, threshold: Threshold) -> Finding {
  verdict = pooled.verdict(threshold)
  Finding {
    path: site.path,
    aspect: site.aspect,
    verdict,
    score: pooled.score(),
    seen,
    counts: pooled.all.counts,
    samples: pooled.samples(verdict),
  }
}
