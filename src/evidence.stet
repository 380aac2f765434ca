// The counts for a batch of requests. Nothing here depends on what has been learned so far, and
// every decision waits for the report. That is why batches can be merged in any order.

import ./diff { Site }
import ./identity { Written }
import ./namesakes
import ./tally { Measure, Tally }

pub data Seen {
  requests: Size = 0,    // How many requests had a path.
  as_object: Size = 0,   // In how many of those it held an object with keys.
  uncompared: Size = 0,  // In how many of those the old copies didn't both have it.
}

// Whether both old copies ever had the path in one request.
pub fn Seen.is_compared(self) -> Bool { @uncompared < @requests }

pub fn Seen.add(edit self, other: Seen) {
  @requests += other.requests
  @as_object += other.as_object
  @uncompared += other.uncompared
}

// With how many requests an identity was given, and in how many it named an item.
pub data Usage { given: Size = 0, used: Size = 0 }

pub data Evidence {
  requests: Size = 0,
  seen: Map<Text, Seen> = Map(),
  tallies: Map<Site, Tally> = Map(),  // Only where some two replies have differed.
  identities: Map<Written, Usage> = Map(),
  marks: Map<Text, u64> = Map(),  // Only for the paths of namesakes.
}

pub fn Evidence.merge(edit self, other: Evidence) {
  claim every what: Counted { @count(what) == (old self).count(what) + other.count(what) }

  @requests += other.requests
  merge_seen(edit @seen, other.seen)
  merge_tallies(edit @tallies, other.tallies)
  merge_usage(edit @identities, other.identities)
  namesakes.merge(edit @marks, other.marks)
}

fn merge_usage(edit total: Map<Written, Usage>, more: Map<Written, Usage>) {
  claim every of: Written, is_used: Bool {
    times_given(total, of, is_used)
      == times_given(old total, of, is_used) + times_given(more, of, is_used)
  }

  for written, each in more {
    invariant every of: Written, is_used: Bool {
      times_given(total, of, is_used)
        == times_given(old total, of, is_used)
          + if _rest.has(of) { 0 } else { times_given(more, of, is_used) }
    }

    edit sum = total.get_or_insert(written, Usage {})
    sum.given += each.given
    sum.used += each.used
  }
}

fn merge_seen(edit total: Map<Text, Seen>, more: Map<Text, Seen>) {
  claim every at: Text, how: Sighting {
    times_seen(total, at, how) == times_seen(old total, at, how) + times_seen(more, at, how)
  }

  for each_path, seen in more {
    invariant every at: Text, how: Sighting {
      times_seen(total, at, how)
        == times_seen(old total, at, how)
          + if _rest.has(at) { 0 } else { times_seen(more, at, how) }
    }

    total.get_or_insert(each_path, Seen {}).add(seen)
  }
}

fn merge_tallies(edit total: Map<Site, Tally>, more: Map<Site, Tally>) {
  claim every at: Site, measure: Measure {
    tallied(total, at, measure) == tallied(old total, at, measure) + tallied(more, at, measure)
  }

  spec were_consistent = is_consistent(old total) and is_consistent(more)
  claim if were_consistent { is_consistent(total) }

  for site, tally in more {
    invariant if were_consistent { is_consistent(total) }
    invariant every at: Site, measure: Measure {
      tallied(total, at, measure)
        == tallied(old total, at, measure)
          + if _rest.has(at) { 0 } else { tallied(more, at, measure) }
    }

    total.get_or_insert(site, Tally {}).add(tally)
  }
}

// Names each number that evidence holds, so that one claim can speak of them all.
pub type Counted =
  | requests
  | seen(Text, Sighting)
  | tallied(Site, Measure)
  | given(Written)
  | used(Written)

pub type Sighting = at_all | as_object | uncompared

pub spec fn Evidence.count(self, what: Counted) -> Int {
  match what {
    :requests => @requests
    :seen(at, how) => times_seen(@seen, at, how)
    :tallied(site, measure) => tallied(@tallies, site, measure)
    :given(written) => times_given(@identities, written, false)
    :used(written) => times_given(@identities, written, true)
  }
}

pub spec fn is_consistent(all: Map<Site, Tally>) -> Bool {
  every _, each in all { each.is_consistent() }
}

// How often the old copies differed here, plus how often the new version did.
pub spec fn Evidence.differed(self, site: Site) -> Int {
  @count(:tallied(site, :old_differed)) + @count(:tallied(site, :new_differed))
}

spec fn times_seen(all: Map<Text, Seen>, at: Text, how: Sighting) -> Int {
  seen = all.get(at) else return 0
  match how {
    :at_all => seen.requests
    :as_object => seen.as_object
    :uncompared => seen.uncompared
  }
}

spec fn times_given(all: Map<Written, Usage>, written: Written, is_used: Bool) -> Int {
  found = all.get(written) else return 0
  if is_used { found.used } else { found.given }
}

spec fn tallied(all: Map<Site, Tally>, site: Site, measure: Measure) -> Int {
  if all.get(site) is some(each) { each.count(measure) } else { 0 }
}
