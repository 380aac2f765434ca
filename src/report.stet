// Weighs the new version's disagreements against those of the old copies.

import ./diff { Aspect, Site }
import ./evidence { Evidence }
import ./tally { Counts, Sample, Tally }

pub type Threshold = F64 where it > 0.0

pub data Options {
  // The score at which a noisy path becomes a suspect. By chance alone, about one noisy path in a
  // thousand reaches 3.
  threshold: Threshold = 3.0,
}

pub type Verdict =
  | always_agreed  // The old copies never disagreed here, and the new version did.
  | beyond_noise   // The old copies vary here, but the new version stands out too often.
  | noise          // The new version varies here no more than the old copies do.

pub data Finding {
  path: Text,
  aspect: Aspect,
  verdict: Verdict,
  score: F64,  // How strong the evidence against the new version is, in standard deviations.
  seen: Size,  // How many requests had the path.
  counts: Counts,
  samples: List<Sample>,
}

pub data Report {
  requests: Size,
  suspects: List<Finding>,  // What the new version adds, with the strongest evidence first.
  noise: List<Finding>,     // What else varies, in the same order.
}

pub fn build(evidence: Evidence, options: Options) -> Report {
  var findings = evidence.tallies.map((site, tally) => {
    judge(site, tally, evidence.seen[site.path].requests, options.threshold)
  })

  findings.sort_by(
    each => (-each.score, -each.counts.new_differed, each.path[..], Int(each.aspect))
  )
  Report {
    requests: evidence.requests,
    suspects: findings.filter(finding => finding.verdict is not :noise),
    noise: findings.filter(finding => finding.verdict is :noise),
  }
}

fn judge(site: Site, tally: Tally, seen: Size, threshold: Threshold) -> Finding {
  score = score_of(tally.counts)
  verdict: Verdict = if tally.counts.is_unexplained() {
    :always_agreed
  } else if score >= threshold {
    :beyond_noise
  } else {
    :noise
  }

  Finding {
    path: site.path,
    aspect: site.aspect,
    verdict,
    score,
    seen,
    counts: tally.counts,
    samples: tally.samples,
  }
}

// A sign test of the new version against the noisier old copy. Taking the noisier one allows for
// copies that aren't quite alike, as when the one that's asked second is seldom alone in its clock.
fn score_of(counts: Counts) -> F64 {
  by_new = F64(counts.new_stood_out)
  by_old = F64(max(counts.first_old_stood_out, counts.second_old_stood_out))
  if by_new <= by_old { 0.0 } else { (by_new - by_old) / (by_new + by_old).sqrt() }
}
