// Learns which parts of a reply naturally vary by comparing two copies of the old code, and reports
// only the differences that a new version adds.

pub module

import ./src/comparing
import ./src/diff
import ./src/evidence { Counted, Evidence }
import ./src/identity
import ./src/judging
import ./src/pool
import ./src/promises
import ./src/report
import ./src/rules
import ./src/saving
import ./src/tally
import ./src/unused
import ./src/value

pub type Threshold = judging.Threshold

pub type Triple = comparing.Triple
pub type Identity = identity.Identity
pub type BadIdentity = identity.BadIdentity
pub type Unreadable = value.Unreadable
pub type BadSummary = saving.BadSummary
pub type Options = report.Options
pub type Report = report.Report
pub type Finding = judging.Finding
pub type Unused = unused.Unused
pub type Verdict = pool.Verdict
pub type OneSided = pool.OneSided
pub type SuspectItem = pool.SuspectItem
pub type Direction = diff.Direction
pub type Aspect = diff.Aspect
pub type Counts = tally.Counts
pub type Sample = tally.Sample

// What a batch of requests has shown. It keeps counts and a few samples, and not the replies.
pub type Summary { evidence: Evidence }
  claim evidence.is_consistent(@evidence.tallies)

pub fn Summary.new() -> Summary {
  claim every what: Counted { result.count(what) == 0 }

  Summary { evidence: Evidence {} }
}

// Compares the three replies to one request. If it fails, nothing is counted.
pub fn Summary.add(edit self, triple: Triple) fails Unreadable {
  claim if fails { identical(self, old self) }
  claim if succeeds {
    every what: Counted {
      @count(what) == (old self).count(what) + comparing.of_triple(triple).count(what)
    }
  }

  // However its lists are ordered, a change in contents is counted as more than a change in order.
  claim if succeeds and comparing.changes_contents(triple) {
    any site: diff.Site {
      diff.is_of_contents(site.aspect) and @evidence.differed(site) > (old @evidence).differed(site)
    }
  }

  @evidence.merge(comparing.of_triple(triple))
}

// Adds another batch, as if each of its triples had been added here.
pub fn Summary.merge(edit self, other: Summary) {
  claim every what: Counted { @count(what) == (old self).count(what) + other.count(what) }

  @evidence.merge(other.evidence)
}

pub fn Summary.report(self, options: Options = Options {}) -> Report {
  // A difference is only called noise if the old copies disagreed in the same way, on a path that
  // is the same apart from keys and items with no history. So a list's order never excuses its
  // contents, and one item's noise never excuses another whose name keeps coming back.
  claim every site, tally in @evidence.tallies {
    if tally.new_differed > 0 and promises.is_always_judged(site) {
      promises.is_suspected(result, site) or promises.is_explained(result, site, @evidence, options)
    }
  }

  // Under keys and names that keep coming back, a difference where the old copies always agreed is
  // a suspect. The exceptions are a nameless item among named ones, and what's held by a key or
  // name that the old copies never both had.
  claim every site, tally in @evidence.tallies {
    if tally.new_differed > 0
        and tally.old_differed == 0
        and promises.is_always_judged(site)
        and rules.keeps_coming_back(
          site.path,
          rules.subject_of(site.aspect),
          @evidence.seen,
          options.interchangeable,
        )
        and (every other, _ in @evidence.tallies {
          not rules.is_nameless_beside(site.path, other.path)
        }) {
      promises.is_suspected(result, site)
    }
  }

  claim every finding in result.noise {
    finding.counts.old_differed > 0 or finding.counts.new_differed == 0
  }

  // Only what a muted path covers is marked, and it's then plain noise.
  claim every finding in result.suspects { not finding.is_muted }
  claim every finding in result.noise {
    if finding.is_muted {
      finding.verdict is :noise
        and finding.one_sided is none
        and finding.items.is_empty()
        and any muted in options.muted { rules.is_at_or_below(finding.path, muted) }
    }
  }

  // Nothing is a suspect unless the new version was counted as differing.
  claim if (every _, tally in @evidence.tallies { tally.new_differed == 0 }) {
    result.suspects.is_empty()
  }

  report.build(@evidence, options)
}

// Saves the summary, to merge it with others in another process or on another day.
pub fn Summary.to_json(self) -> Text { saving.encode(@evidence) }

pub fn Summary.from_json(text: [u8]) -> Summary fails BadSummary {
  Summary { evidence: saving.decode(text) }
}

internal spec fn Summary.count(self, what: Counted) -> Int { @evidence.count(what) }
