// What the claims about a report mean by their words. src/rules.stet has those about paths.

import ./diff { Site }
import ./evidence { Evidence }
import ./judging { Finding }
import ./report { Options, Report }
import ./rules

// The rest only matter among changing keys, and are left out elsewhere.
pub spec fn is_always_judged(site: Site) -> Bool {
  site.aspect is not :key_count and not rules.is_among_unmatched_keys(site.path)
}

pub spec fn is_blameless(evidence: Evidence) -> Bool {
  every _, tally in evidence.tallies { tally.is_blameless() }
}

spec fn covers(finding: Finding, site: Site) -> Bool {
  finding.aspect == site.aspect and rules.stands_for(finding.path, site.path)
}

pub spec fn is_suspected(report: Report, site: Site) -> Bool {
  any finding in report.suspects { covers(finding, site) }
}

// Whether the site is listed as noise, together with one that shares its aspect and its history and
// on which the old copies disagreed.
pub spec fn is_explained(report: Report, site: Site, evidence: Evidence, options: Options) -> Bool {
  any finding in report.noise {
    covers(finding, site) and any other, tally in evidence.tallies {
      tally.old_differed > 0
        and covers(finding, other)
        and rules.shares_history(
          site.path,
          other.path,
          rules.subject_of(site.aspect),
          evidence.seen,
          options.interchangeable,
        )
    }
  }
}

pub spec fn has(findings: [Finding], site: Site) -> Bool {
  any finding in findings { finding.path == site.path and finding.aspect == site.aspect }
}

pub spec fn lists(findings: [Finding], finding: Finding) -> Bool {
  any each in findings { identical(each, finding) }
}

pub spec fn as_muted(finding: Finding) -> Finding {
  Finding { ..finding, verdict: :noise, one_sided: none, items: [], is_muted: true }
}
