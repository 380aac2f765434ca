// Writes evidence as JSON and reads it back, so that batches can be gathered on separate machines.
// The text has to stay as earlier releases wrote it, so it has types of its own, and only this
// module knows where they differ from the evidence's.

import json { Json }
import ./crowd { Parting }
import ./diff { Aspect, Site }
import ./evidence { Evidence, Seen, Usage }
import ./identity { Written }
import ./path
import ./tally { Alone, Counts, Tally }

// The text isn't a summary that this package wrote.
pub data BadSummary { reason: Text }

pub BadSummary is Shown {
  fn text(self) -> Text { "not a saved summary: {@reason}" }
}

data Saved { requests: Size, paths: Map<Text, SavedPath>, identities: List<(Written, Usage)> = [] }

data SavedPath {
  seen: SavedSeen,
  tallies: List<(Aspect, Tally)>,
  mark: u64? = none,
  uncompared: Size = 0,
}

// Both of these are written even if they're zero. A Seen's `uncompared` came later, and is left out
// if it's zero, which JSON can only do for all of a record's fields. So it's saved in SavedPath.
data SavedSeen { requests: Size = 0, as_object: Size = 0 }

Saved is Json {
  is_saved = true
  omits_defaults = true
}

SavedPath is Json { omits_defaults = true }

fn SavedPath.from_seen(seen: Seen) -> SavedPath {
  Seen { requests, as_object, uncompared } = seen
  SavedPath { seen: SavedSeen { requests, as_object }, tallies: [], uncompared }
}

fn SavedPath.to_seen(self) -> Seen {
  Seen { requests: @seen.requests, as_object: @seen.as_object, uncompared: @uncompared }
}

pub fn encode(gathered: Evidence) -> Text {
  var paths = Map<Text, SavedPath>()
  for each_path, seen in gathered.seen { paths[each_path] = SavedPath.from_seen(seen) }
  for site, each in gathered.tallies { paths[site.path].tallies.push((site.aspect, each)) }
  for each_path, mark in gathered.marks { paths[each_path].mark = mark }
  identities = gathered.identities.map((written, usage) => (written, usage))
  json.encode(Saved { requests: gathered.requests, paths, identities })
}

pub fn decode(text: [u8]) -> Evidence fails BadSummary {
  claim if succeeds { evidence.is_consistent(result.tallies) }

  saved = json.decode_strict<Saved>(text) catch e { fail BadSummary { reason: "{e}" } }

  var gathered = Evidence { requests: saved.requests }, total = i128(0)
  for each_path, entry in saved.paths {
    invariant evidence.is_consistent(gathered.tallies)

    var chances = saved.requests
    if path.split_last(each_path) is some((parent_path, step)) {
      parent = saved.paths.get(parent_path)
        else fail BadSummary { reason: "{each_path} has no parent" }
      chances = if step is :item | :named(_) | :unmatched_item {
        parent.seen.requests
      } else {
        parent.seen.as_object
      }
    }

    if not entry.is_possible(chances, path.depth(each_path)) {
      fail BadSummary { reason: "the counts for {each_path} are impossible" }
    }

    gathered.seen[each_path] = entry.to_seen()
    if entry.mark is some(mark) { gathered.marks[each_path] = mark }
    total += entry.seen.requests
    for (aspect, each) in entry.tallies {
      invariant evidence.is_consistent(gathered.tallies)

      gathered.tallies[Site { path: each_path, aspect }] = each
      total += each.crowding + (each.blank?.crowding else 0) + (each.filled?.crowding else 0)
    }
  }

  for (written, usage) in saved.identities {
    if gathered.identities.has(written)
        or not (max(usage.used, 1) <= usage.given <= saved.requests) {
      fail BadSummary { reason: "the counts for an identity are impossible" }
    }

    gathered.identities[written] = usage
  }

  // A report adds up the counts of many paths.
  if Size.of(total) is none { fail BadSummary { reason: "its counts are too large" } }
  gathered
}

// `chances` is how many requests could have had the path.
fn SavedPath.is_possible(self, chances: Size, depth: Int) -> Bool {
  seen = @seen.requests
  if seen == 0 or seen > chances or max(@seen.as_object, @uncompared) > seen { return false }
  if Set.of(@tallies.map(each => each.0)).size < @tallies.size { return false }
  @tallies.all(((_, each)) => is_possible(each, seen, depth))
}

fn is_possible(each: Tally, seen: Size, depth: Int) -> Bool {
  counts = each.counts
  stood_out = counts.any_stood_out()
  1 <= max(counts.old_differed, counts.new_differed) <= seen
    and counts.first_old_stood_out + counts.second_old_stood_out <= counts.old_differed
    and counts.new_stood_out <= counts.new_differed
    and stood_out <= seen
    and is_possible_crowd(stood_out, each.crowding, each.partings, depth)
    and is_possible_alone(each.blank, counts, depth)
    and is_possible_alone(each.filled, counts, depth)
}

fn is_possible_alone(saved: Alone?, counts: Counts, depth: Int) -> Bool {
  alone = saved else return true
  max(alone.first_old, alone.second_old) <= counts.old_differed
    and alone.new <= counts.new_differed
    and is_possible_crowd(alone.by_copy().sum(), alone.crowding, alone.partings, depth)
}

// `times` is how many crowds the path was in.
fn is_possible_crowd(times: Int, crowding: Size, partings: [Parting], depth: Int) -> Bool {
  times <= crowding
    and (times > 0 or crowding == 0)
    and (partings.is_empty() or partings.size == depth)
    and partings.all(step => max(step.here, step.elsewhere) <= crowding - times)
}
