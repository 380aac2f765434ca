// Turns a pool into a finding, and mutes and ranks findings.

import ./diff { Aspect, Site }
import ./path { is_within }
import ./pool { Leaning, OneSided, Pool, SuspectItem, Verdict }
import ./promises { as_muted }
import ./rules
import ./tally { Counts, Sample }

pub type Threshold = F64 where it > 0.0

// On a collapsed path, `seen` and `counts` take a request once for each of its keys or names.
pub data Finding {
  path: Text,
  aspect: Aspect,
  verdict: Verdict,
  score: F64,  // How strong the evidence against the new version is, in standard deviations.
  seen: Size,  // How many requests had the path.
  counts: Counts,
  samples: List<Sample>,
  one_sided: OneSided? = none,  // Only for the verdict of that name.

  // The named items that are suspects by themselves, from the one that differed most often.
  items: List<SuspectItem> = [],
  is_muted: Bool = false,  // It's noise only because a muted path covers it.
}

pub fn judge(site: Site, pooled: Pool, seen: Size, threshold: Threshold) -> Finding {
  claim result.path == site.path and result.aspect == site.aspect and not result.is_muted
  claim if pooled.is_blameless() { result.verdict is :noise }
  claim if result.verdict is :noise { not result.counts.is_unexplained() }

  verdict = pooled.verdict(threshold)
  finding = Finding {
    path: site.path,
    aspect: site.aspect,
    verdict,
    score: pooled.score(threshold),
    seen,
    counts: pooled.all.tally.counts(),
    samples: pooled.samples(verdict, threshold),
    items: pooled.suspect_items(threshold),
  }

  if verdict is not :noise { return finding }
  Leaning { one_sided, score, samples } = pooled.leaning(threshold) else return finding
  Finding { ..finding, verdict: :one_sided, score, samples, one_sided }
}

// Muting is for what's known to vary. Where the old copies always agreed, a difference is never
// dismissed as noise.
pub fn mute(take finding: Finding, pooled: Pool, muted: Set<Text>) -> Finding {
  claim identical(result, old finding)
    or (identical(result, as_muted(old finding))
      and (old finding).verdict is not :noise
      and not pooled.has_unexplained()
      and any top in muted { rules.is_at_or_below(result.path, top) })

  if muted.is_empty() or finding.verdict is :noise { return finding }
  if not is_within(finding.path, muted) or pooled.has_unexplained() { return finding }
  Finding { ..finding, verdict: :noise, one_sided: none, items: [], is_muted: true }
}

// The key by which findings are sorted, from the strongest evidence.
pub fn rank(finding: Finding) -> (F64, Int, Str, Int) {
  (-finding.score, -finding.counts.new_differed, finding.path, Int(finding.aspect))
}
