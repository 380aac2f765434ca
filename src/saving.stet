// Writes evidence as JSON and reads it back, so that batches can be gathered on separate machines.
// The text has to stay as earlier releases wrote it, so it has types of its own, and only this
// module knows where they differ from the evidence's.

import json { Json }
import ./crowd { Parting }
import ./diff { Aspect, Site }
import ./evidence { Evidence, Seen, Usage }
import ./identity { Written }
import ./path
import ./tally { Counts, Outliers, Sample, Tally, Way }

// The text isn't a summary that this package wrote.
pub data BadSummary { reason: Text }

pub BadSummary is Shown {
  fn text(self) -> Text { "not a saved summary: {@reason}" }
}

data Saved { requests: Size, paths: Map<Text, SavedPath>, identities: List<(Written, Usage)> = [] }

data SavedPath {
  seen: SavedSeen,
  tallies: List<(Aspect, SavedTally)>,
  mark: u64? = none,
  uncompared: Size = 0,
}

// Both of these are written even if they're zero. A Seen's `uncompared` came later, and is left out
// if it's zero, which JSON can only do for all of a record's fields. So it's saved in SavedPath.
data SavedSeen { requests: Size = 0, as_object: Size = 0 }

// The counts of the copies that stood out are in `counts`, and the rest about them is beside it.
data SavedTally {
  counts: Counts = Counts {},
  crowding: Size = 0,
  partings: List<Parting> = [],
  samples: List<Sample> = [],
  blank: Outliers? = none,
  filled: Outliers? = none,
}

Saved is Json {
  is_saved = true
  omits_defaults = true
}

SavedPath is Json { omits_defaults = true }

SavedTally is Json { omits_defaults = true }

fn SavedPath.from_seen(seen: Seen) -> SavedPath {
  Seen { requests, as_object, uncompared } = seen
  SavedPath { seen: SavedSeen { requests, as_object }, tallies: [], uncompared }
}

fn SavedPath.to_seen(self) -> Seen {
  Seen { requests: @seen.requests, as_object: @seen.as_object, uncompared: @uncompared }
}

fn SavedTally.from_tally(each: Tally) -> SavedTally {
  SavedTally {
    counts: each.counts(),
    crowding: each.stood_out?.crowding else 0,
    partings: each.stood_out?.partings else [],
    samples: each.samples(),
    blank: each.blank,
    filled: each.filled,
  }
}

fn SavedTally.to_tally(self) -> Tally {
  stood_out = Outliers {
    ..Outliers.standing_out(@counts),
    crowding: @crowding,
    partings: @partings,
    samples: @samples,
  }

  Tally {
    old_differed: @counts.old_differed,
    new_differed: @counts.new_differed,
    stood_out: stood_out.unless_empty(),
    blank: @blank,
    filled: @filled,
  }
}

pub fn encode(gathered: Evidence) -> Text {
  var paths = Map<Text, SavedPath>()
  for each_path, seen in gathered.seen { paths[each_path] = SavedPath.from_seen(seen) }
  for site, each in gathered.tallies {
    paths[site.path].tallies.push((site.aspect, SavedTally.from_tally(each)))
  }

  for each_path, mark in gathered.marks { paths[each_path].mark = mark }
  identities = gathered.identities.map((written, usage) => (written, usage))
  json.encode(Saved { requests: gathered.requests, paths, identities })
}

pub fn decode(text: [u8]) -> Evidence fails BadSummary {
  claim if succeeds { evidence.is_consistent(result.tallies) }

  saved = json.decode_strict<Saved>(text) catch e { fail BadSummary { reason: "{e}" } }

  var gathered = Evidence { requests: saved.requests }, total = i128(0)
  for each_path, entry in saved.paths {
    invariant evidence.is_consistent(gathered.tallies)

    var chances = saved.requests
    if path.split_last(each_path) is some((parent_path, step)) {
      parent = saved.paths.get(parent_path)
        else fail BadSummary { reason: "{each_path} has no parent" }
      chances = if step is :item | :named(_) | :unmatched_item {
        parent.seen.requests
      } else {
        parent.seen.as_object
      }
    }

    if not entry.is_possible(chances) { fail impossible(each_path) }

    gathered.seen[each_path] = entry.to_seen()
    if entry.mark is some(mark) { gathered.marks[each_path] = mark }
    total += entry.seen.requests
    depth = path.depth(each_path)
    for (aspect, saved_tally) in entry.tallies {
      invariant evidence.is_consistent(gathered.tallies)

      each = saved_tally.to_tally()
      if not is_possible(each, entry.seen.requests, depth) { fail impossible(each_path) }
      for way in Way.all { total += each.outliers(way)?.crowding else 0 }
      gathered.tallies[Site { path: each_path, aspect }] = each
    }
  }

  for (written, usage) in saved.identities {
    if gathered.identities.has(written)
        or not (max(usage.used, 1) <= usage.given <= saved.requests) {
      fail BadSummary { reason: "the counts for an identity are impossible" }
    }

    gathered.identities[written] = usage
  }

  // A report adds up the counts of many paths.
  if Size.of(total) is none { fail BadSummary { reason: "its counts are too large" } }
  gathered
}

fn impossible(at: Str) -> BadSummary { BadSummary { reason: "the counts for {at} are impossible" } }

// `chances` is how many requests could have had the path.
fn SavedPath.is_possible(self, chances: Size) -> Bool {
  seen = @seen.requests
  if seen == 0 or seen > chances or max(@seen.as_object, @uncompared) > seen { return false }
  Set.of(@tallies.map(each => each.0)).size == @tallies.size
}

fn is_possible(each: Tally, seen: Size, depth: Int) -> Bool {
  // Only one copy can stand out in a request, though several can be alone.
  counts = each.counts()
  1 <= max(each.old_differed, each.new_differed) <= seen
    and counts.first_old_stood_out + counts.second_old_stood_out <= each.old_differed
    and counts.any_stood_out() <= seen
    and Way.all.all(way => are_outliers_possible(each, way, depth))
}

fn are_outliers_possible(each: Tally, way: Way, depth: Int) -> Bool {
  outliers = each.outliers(way) else return true
  (crowds, crowding) = (outliers.by_copy().sum(), outliers.crowding)
  outliers.by_old() <= each.old_differed
    and outliers.new <= each.new_differed
    and crowds <= crowding
    and (crowds > 0 or crowding == 0)
    and (outliers.partings.is_empty() or outliers.partings.size == depth)
    and outliers.partings.all(step => max(step.here, step.elsewhere) <= crowding - crowds)
}
