// Writes evidence as JSON and reads it back, so that batches can be gathered on separate machines.

import json { Json }
import ./diff { Aspect, Site }
import ./evidence { Evidence, Seen }
import ./path
import ./tally { Tally }

// The text isn't a summary that this package wrote.
pub data BadSummary { reason: Text }

pub BadSummary is Shown {
  fn text(self) -> Text { "not a saved summary: {@reason}" }
}

data Saved { requests: Size, paths: Map<Text, SavedPath> }
data SavedPath { seen: Seen, tallies: List<(Aspect, Tally)> }

Saved is Json { is_saved = true }

pub fn encode(gathered: Evidence) -> Text {
  var paths = Map<Text, SavedPath>()
  for each_path, seen in gathered.seen { paths[each_path] = SavedPath { seen, tallies: [] } }
  for site, each in gathered.tallies { paths[site.path].tallies.push((site.aspect, each)) }
  json.encode(Saved { requests: gathered.requests, paths })
}

pub fn decode(text: [u8]) -> Evidence fails BadSummary {
  saved = json.decode_strict<Saved>(text) catch e { fail BadSummary { reason: "{e}" } }

  var gathered = Evidence { requests: saved.requests }, total = i128(0)
  for each_path, entry in saved.paths {
    if path.split_last(each_path) is some((parent, _)) and not saved.paths.has(parent) {
      fail BadSummary { reason: "{each_path} has no parent" }
    }

    if not entry.is_possible(saved.requests) {
      fail BadSummary { reason: "the counts for {each_path} are impossible" }
    }

    gathered.seen[each_path] = entry.seen
    total += entry.seen.requests
    for (aspect, each) in entry.tallies {
      gathered.tallies[Site { path: each_path, aspect }] = each
      total += each.crowding
    }
  }

  // A report adds up the counts of many paths.
  if Size.of(total) is none { fail BadSummary { reason: "its counts are too large" } }
  gathered
}

fn SavedPath.is_possible(self, requests: Size) -> Bool {
  seen = @seen.requests
  if seen == 0 or seen > requests or @seen.as_object > seen { return false }
  if Set.of(@tallies.map(each => each.0)).size < @tallies.size { return false }
  @tallies.all(((_, each)) => {
    counts = each.counts
    max(counts.old_differed, counts.new_differed) <= seen and counts.any_stood_out() <= seen
  })
}
