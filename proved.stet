// Laws about several calls. This file is only here for its proofs, and users can't import it.

import ./shadow { Summary, Triple }
import ./src/evidence { Counted }

// Summarizing two batches apart and merging them gives the counts of one combined batch.
pub fn merged_and_combined(a: [Triple], b: [Triple]) -> (Summary, Summary) {
  claim if succeeds {
    every what: Counted { result.0.count(what) == result.1.count(what) }
  }

  var merged = Summary.new(), combined = Summary.new(), second = Summary.new()
  for triple in a {
    merged.add(triple)
    combined.add(triple)
  }

  for triple in b {
    // Each triple adds the same to the second batch as to the combined one.
    invariant every what: Counted {
      merged.count(what) + second.count(what) == combined.count(what)
    }

    second.add(triple)
    combined.add(triple)
  }

  merged.merge(second)
  (merged, combined)
}
