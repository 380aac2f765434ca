// The counts for a batch of requests. Nothing here depends on what has been learned so far, and
// every decision waits for the report. That is why batches can be merged in any order.

import json { Json }
import ./crowd
import ./diff { Aspect, Difference, Direction, Site }
import ./identity { Identity, Written }
import ./path
import ./tally { Alone, ByCopy, Counts, Measure, Sample, Tally }
import ./value { Value }

// One request, and the three replies to it.
pub data Triple {
  request: Str,     // Anything that lets you find the request again. It's quoted in samples.
  route: Str = "",  // Such as "GET /orders/:id". Routes don't share what's learned about noise.
  first_old: [u8],
  second_old: [u8],
  new: [u8],
  identities: [Identity] = [],  // If several match a list, the first decides.
}

pub data Seen {
  requests: Size = 0,    // How many requests had a path.
  as_object: Size = 0,   // In how many of those it held an object with keys.
  uncompared: Size = 0,  // In how many of those the old copies didn't both have it.
}

// `uncompared` is saved beside these, where it's left out if it's zero.
pub Seen is Json { skip uncompared }

// Whether both old copies ever had the path in one request.
pub fn Seen.is_compared(self) -> Bool { @uncompared < @requests }

pub fn Seen.add(edit self, other: Seen) {
  @requests += other.requests
  @as_object += other.as_object
  @uncompared += other.uncompared
}

// With how many requests an identity was given, and in how many it named an item.
pub data Usage { given: Size = 0, used: Size = 0 }

pub data Evidence {
  requests: Size = 0,
  seen: Map<Text, Seen> = Map(),
  tallies: Map<Site, Tally> = Map(),  // Only where some two replies have differed.
  identities: Map<Written, Usage> = Map(),

  // Where a request had one name in several lists, those paths share a mark. If the lists are
  // collapsed into one, that keeps the name from passing for one that came back.
  marks: Map<Text, u64> = Map(),
}

// Compares each two of the three replies.
pub fn of_triple(triple: Triple) -> Evidence {
  claim if succeeds and changes_contents(triple) {
    any site, _ in result.tallies {
      diff.is_of_contents(site.aspect) and result.differed(site) > 0
    }
  }

  claim if succeeds { is_consistent(result.tallies) }

  first = value.parse(triple.first_old)
  second = value.parse(triple.second_old)
  new = value.parse(triple.new)
  root = path.root(triple.route)

  var visited = diff.Visited()
  between_old =
    diff.compare(first, second, root, edit visited, triple.identities, are_old_copies: true)
  first_to_new = diff.compare(first, new, root, edit visited, triple.identities)
  second_to_new = diff.compare(second, new, root, edit visited, triple.identities)

  tallies = tally_up(triple.request, between_old, first_to_new, second_to_new)

  var seen = Map<Text, Seen>()
  for each_path, visit in visited {
    seen[each_path] = Seen {
      requests: 1,
      as_object: Int(visit.is_object),
      uncompared: Int(not visit.is_in_both_old_copies),
    }
  }

  identities = usage(triple.identities, first, second, new)
  Evidence { requests: 1, seen, tallies, identities, marks: mark_namesakes(visited) }
}

fn usage(identities: [Identity], first: Value, second: Value, new: Value) -> Map<Written, Usage> {
  var here = path.root(""), used = Set<Size>()
  identity.find_used(identities, first, edit here, edit used)
  identity.find_used(identities, second, edit here, edit used)
  identity.find_used(identities, new, edit here, edit used)

  // If one is given twice, only the first can have been used.
  var all = Map<Written, Usage>()
  for at, each in identities {
    written = Written { path: each.path, field: each.field }
    _ = all.get_or_insert(written, Usage { given: 1, used: Int(used.has(at)) })
  }

  all
}

// A mark is a hash of the paths that share it. So if two requests give the same mark, each of those
// paths was seen twice.
fn mark_namesakes(visited: diff.Visited) -> Map<Text, u64> {
  var namesakes = Map<(Int, Str), List<Str>>()
  for each_path, _ in visited {
    (list_path, name) = path.split_name(each_path) else continue
    namesakes.get_or_insert((path.depth(list_path), name), []).push(each_path)
  }

  var marks = Map<Text, u64>()
  for _, paths in namesakes {
    if paths.size == 1 { continue }
    var mark: u64 = 0
    for each_path in paths { mark = mark +% value.hash(each_path) }
    for each_path in paths { marks[each_path] = mark }
  }

  marks
}

fn tally_up(
  request: Str,
  between_old: Map<Site, Difference>,
  first_to_new: Map<Site, Difference>,
  second_to_new: Map<Site, Difference>,
) -> Map<Site, Tally> {
  claim every site, difference in first_to_new { difference.amount == 0 or is_noted(result, site) }
  claim every site, difference in second_to_new { difference.amount == 0 or is_noted(result, site) }
  claim is_consistent(result)

  var tallies = Map<Site, Tally>()
  sites = all_sites(between_old, first_to_new, second_to_new)
  for at, site in sites {
    invariant is_consistent(tallies)
    invariant every done in sites[..at] { tallies.has(done) }
    invariant every done, tally in tallies {
      if amount(first_to_new, done) + amount(second_to_new, done) > 0 {
        tally.counts.old_differed + tally.counts.new_differed > 0
      }
    }

    if tallies.has(site) { continue }
    counts = Counts.of_request(
      amount(between_old, site),
      amount(first_to_new, site),
      amount(second_to_new, site),
    )

    var samples = List<Sample>()
    if counts.new_differed > 0
        and (first_to_new.get(site) else second_to_new.get(site)) is some(shown) {
      samples.push(sample_of(request, site.path, shown.left, shown.right, counts))
    }

    found = Differences {
      between_old: between_old.get(site),
      first_to_new: first_to_new.get(site),
      second_to_new: second_to_new.get(site),
    }

    tallies[site] = Tally {
      counts,
      samples,
      blank: found.alone(:blank, request, site.path, counts),
      filled: found.alone(:filled, request, site.path, counts),
    }
  }

  count_crowds(edit tallies)
  tallies
}

// `counts` are those of just this request.
fn sample_of(request: Str, at: Str, old_value: Str, new_value: Str, counts: Counts) -> Sample {
  Sample {
    request,
    path: at,
    old_value,
    new_value,
    old_copies_agreed: counts.old_differed == 0,
    new_stood_out: counts.new_stood_out > 0,
  }
}

// How each two of a request's replies differ at one site.
type Differences {
  between_old: read Difference?,
  first_to_new: read Difference?,
  second_to_new: read Difference?,
}

fn Differences.alone(self, direction: Direction, request: Str, at: Str, counts: Counts) -> Alone? {
  // A difference's direction is that of its right reply, so the left one's is the opposite.
  back = direction.opposite
  var alone = Alone {
    first_old: Int(goes(@between_old, back) and goes(@first_to_new, back)),
    second_old: Int(goes(@between_old, direction) and goes(@second_to_new, back)),
  }

  if goes(@second_to_new, direction)
      and @first_to_new?.toward(direction) is some((old_value, new_value)) {
    alone.new = 1
    alone.samples = [sample_of(request, at, old_value, new_value, counts)]
  }

  if alone.by_copy().sum() > 0 { alone } else { none }
}

fn goes(difference: read Difference?, direction: Direction) -> Bool {
  difference?.toward(direction) is not none
}

spec fn is_noted(all: Map<Site, Tally>, site: Site) -> Bool {
  all.get(site) is some(each) and each.counts.old_differed + each.counts.new_differed > 0
}

fn all_sites(
  a: Map<Site, Difference>,
  b: Map<Site, Difference>,
  c: Map<Site, Difference>,
) -> List<Site> {
  claim every site: Site {
    result.has(site) == (a.has(site) or b.has(site) or c.has(site))
  }

  a.keys() + b.keys() + c.keys()
}

// Which paths will be collapsed together isn't known yet, so a crowd is all that could be.
type Crowd { depth: Int, aspect: Aspect, of_copy: Int }

// Adds the site to the crowd of each copy that was counted there.
fn join_crowds(edit crowds: Map<Crowd, List<Site>>, site: Site, by_copy: ByCopy) {
  for of_copy, count in by_copy {
    if count == 0 { continue }
    joined = Crowd { depth: path.depth(site.path), aspect: site.aspect, of_copy }
    crowds.get_or_insert(joined, []).push(site)
  }
}

fn count_crowds(edit tallies: Map<Site, Tally>) {
  claim every site, tally in old tallies {
    tallies.get(site) is some(now) and now.counts == tally.counts
  }

  claim if is_consistent(old tallies) { is_consistent(tallies) }

  var crowds = Map<Crowd, List<Site>>()
  for site, tally in tallies { join_crowds(edit crowds, site, tally.counts.stood_out()) }

  for _, sites in crowds {
    for at, partings in crowd.partings(sites.map(site => site.path[..])) {
      edit tally = tallies[sites[at]]
      tally.crowding = sites.size
      tally.partings = partings
    }
  }

  count_alone_crowds(edit tallies, :blank)
  count_alone_crowds(edit tallies, :filled)
}

fn count_alone_crowds(edit tallies: Map<Site, Tally>, direction: Direction) {
  claim every site, tally in old tallies {
    tallies.get(site) is some(now) and now.counts == tally.counts
  }

  claim if is_consistent(old tallies) { is_consistent(tallies) }

  var crowds = Map<Crowd, List<Site>>()
  for site, tally in tallies {
    if tally.alone(direction) is some(alone) { join_crowds(edit crowds, site, alone.by_copy()) }
  }

  for _, sites in crowds {
    for at, partings in crowd.partings(sites.map(site => site.path[..])) {
      edit alone = tallies[sites[at]].alone(direction)
        else panic("a crowd only has sites where a copy was alone")
      alone.crowding += sites.size
      crowd.add(edit alone.partings, partings)
    }
  }
}

fn amount(differences: Map<Site, Difference>, site: Site) -> Int {
  differences.get(site)?.amount else 0
}

pub fn Evidence.merge(edit self, other: Evidence) {
  claim every what: Counted { @count(what) == (old self).count(what) + other.count(what) }

  @requests += other.requests
  merge_seen(edit @seen, other.seen)
  merge_tallies(edit @tallies, other.tallies)
  merge_usage(edit @identities, other.identities)
  merge_marks(edit @marks, other.marks)
}

fn merge_usage(edit total: Map<Written, Usage>, more: Map<Written, Usage>) {
  claim every of: Written, is_used: Bool {
    times_given(total, of, is_used)
      == times_given(old total, of, is_used) + times_given(more, of, is_used)
  }

  for written, each in more {
    invariant every of: Written, is_used: Bool {
      times_given(total, of, is_used)
        == times_given(old total, of, is_used)
          + if _rest.has(of) { 0 } else { times_given(more, of, is_used) }
    }

    edit sum = total.get_or_insert(written, Usage {})
    sum.given += each.given
    sum.used += each.used
  }
}

// A path with two marks was seen twice, so either would do. The least is the same in any order.
fn merge_marks(edit total: Map<Text, u64>, more: Map<Text, u64>) {
  for each_path, mark in more {
    edit kept = total.get_or_insert(each_path, mark)
    kept = min(kept, mark)
  }
}

fn merge_seen(edit total: Map<Text, Seen>, more: Map<Text, Seen>) {
  claim every at: Text, how: Sighting {
    times_seen(total, at, how) == times_seen(old total, at, how) + times_seen(more, at, how)
  }

  for each_path, seen in more {
    invariant every at: Text, how: Sighting {
      times_seen(total, at, how)
        == times_seen(old total, at, how)
          + if _rest.has(at) { 0 } else { times_seen(more, at, how) }
    }

    total.get_or_insert(each_path, Seen {}).add(seen)
  }
}

fn merge_tallies(edit total: Map<Site, Tally>, more: Map<Site, Tally>) {
  claim every at: Site, measure: Measure {
    tallied(total, at, measure) == tallied(old total, at, measure) + tallied(more, at, measure)
  }

  spec were_consistent = is_consistent(old total) and is_consistent(more)
  claim if were_consistent { is_consistent(total) }

  for site, tally in more {
    invariant if were_consistent { is_consistent(total) }
    invariant every at: Site, measure: Measure {
      tallied(total, at, measure)
        == tallied(old total, at, measure)
          + if _rest.has(at) { 0 } else { tallied(more, at, measure) }
    }

    total.get_or_insert(site, Tally {}).add(tally)
  }
}

// Names each number that evidence holds, so that one claim can speak of them all.
pub type Counted =
  | requests
  | seen(Text, Sighting)
  | tallied(Site, Measure)
  | given(Written)
  | used(Written)

pub type Sighting = at_all | as_object | uncompared

pub spec fn Evidence.count(self, what: Counted) -> Int {
  match what {
    :requests => @requests
    :seen(at, how) => times_seen(@seen, at, how)
    :tallied(site, measure) => tallied(@tallies, site, measure)
    :given(written) => times_given(@identities, written, false)
    :used(written) => times_given(@identities, written, true)
  }
}

pub spec fn is_consistent(all: Map<Site, Tally>) -> Bool {
  every _, each in all { each.is_consistent() }
}

// How often the old copies differed here, plus how often the new version did.
pub spec fn Evidence.differed(self, site: Site) -> Int {
  @count(:tallied(site, :old_differed)) + @count(:tallied(site, :new_differed))
}

// Whether the new reply differs from an old one by more than the order of its lists.
pub spec fn changes_contents(triple: Triple) -> Bool {
  value.parse(triple.first_old) returns first
    and value.parse(triple.second_old) returns second
    and value.parse(triple.new) returns new
    and not (diff.same_contents(first, new) and diff.same_contents(second, new))
}

spec fn times_seen(all: Map<Text, Seen>, at: Text, how: Sighting) -> Int {
  seen = all.get(at) else return 0
  match how {
    :at_all => seen.requests
    :as_object => seen.as_object
    :uncompared => seen.uncompared
  }
}

spec fn times_given(all: Map<Written, Usage>, written: Written, is_used: Bool) -> Int {
  found = all.get(written) else return 0
  if is_used { found.used } else { found.given }
}

spec fn tallied(all: Map<Site, Tally>, site: Site, measure: Measure) -> Int {
  if all.get(site) is some(each) { each.count(measure) } else { 0 }
}
