// Compares the three replies to one request, and counts what they show as a batch of one.

import ./crowd
import ./diff { Difference, Direction, Site, Visited }
import ./evidence { Evidence, Seen, Usage }
import ./identity { Identity, Written }
import ./namesakes
import ./path
import ./tally { Counts, Outliers, Sample, Tally }
import ./value { Value }

// One request, and the three replies to it.
pub data Triple {
  request: Str,     // Anything that lets you find the request again. It's quoted in samples.
  route: Str = "",  // Such as "GET /orders/:id". Routes don't share what's learned about noise.
  first_old: [u8],
  second_old: [u8],
  new: [u8],
  identities: [Identity] = [],  // If several match a list, the first decides.
}

// Compares each two of the three replies.
pub fn of_triple(triple: Triple) -> Evidence {
  claim if succeeds and changes_contents(triple) {
    any site, _ in result.tallies {
      diff.is_of_contents(site.aspect) and result.differed(site) > 0
    }
  }

  claim if succeeds { evidence.is_consistent(result.tallies) }

  first = value.parse(triple.first_old)
  second = value.parse(triple.second_old)
  new = value.parse(triple.new)
  root = path.root(triple.route)

  var visited = Visited()
  between_old =
    diff.compare(first, second, root, edit visited, triple.identities, are_old_copies: true)
  first_to_new = diff.compare(first, new, root, edit visited, triple.identities)
  second_to_new = diff.compare(second, new, root, edit visited, triple.identities)

  tallies = tally_up(triple.request, between_old, first_to_new, second_to_new)

  var seen = Map<Text, Seen>()
  for each_path, visit in visited {
    seen[each_path] = Seen {
      requests: 1,
      as_object: Int(visit.is_object),
      uncompared: Int(not visit.is_in_both_old_copies),
    }
  }

  identities = usage(triple.identities, first, second, new)
  Evidence { requests: 1, seen, tallies, identities, marks: namesakes.marks_of(visited) }
}

fn usage(identities: [Identity], first: Value, second: Value, new: Value) -> Map<Written, Usage> {
  var here = path.root(""), used = Set<Size>()
  identity.find_used(identities, first, edit here, edit used)
  identity.find_used(identities, second, edit here, edit used)
  identity.find_used(identities, new, edit here, edit used)

  // If one is given twice, only the first can have been used.
  var all = Map<Written, Usage>()
  for at, each in identities {
    written = Written { path: each.path, field: each.field }
    _ = all.get_or_insert(written, Usage { given: 1, used: Int(used.has(at)) })
  }

  all
}

fn tally_up(
  request: Str,
  between_old: Map<Site, Difference>,
  first_to_new: Map<Site, Difference>,
  second_to_new: Map<Site, Difference>,
) -> Map<Site, Tally> {
  claim every site, difference in first_to_new { difference.amount == 0 or is_noted(result, site) }
  claim every site, difference in second_to_new { difference.amount == 0 or is_noted(result, site) }
  claim evidence.is_consistent(result)

  var tallies = Map<Site, Tally>()
  sites = all_sites(between_old, first_to_new, second_to_new)
  for at, site in sites {
    invariant evidence.is_consistent(tallies)
    invariant every done in sites[..at] { tallies.has(done) }
    invariant every done, tally in tallies {
      if amount(first_to_new, done) + amount(second_to_new, done) > 0 {
        tally.old_differed + tally.new_differed > 0
      }
    }

    if tallies.has(site) { continue }
    counts = Counts.of_request(
      amount(between_old, site),
      amount(first_to_new, site),
      amount(second_to_new, site),
    )

    found = Differences {
      between_old: between_old.get(site),
      first_to_new: first_to_new.get(site),
      second_to_new: second_to_new.get(site),
    }

    tallies[site] = Tally {
      old_differed: counts.old_differed,
      new_differed: counts.new_differed,
      stood_out: found.stood_out(request, site.path, counts),
      blank: found.alone(:blank, request, site.path, counts),
      filled: found.alone(:filled, request, site.path, counts),
    }
  }

  crowd.count_crowds(edit tallies)
  tallies
}

// `counts` are those of just this request.
fn sample_of(request: Str, at: Str, old_value: Str, new_value: Str, counts: Counts) -> Sample {
  Sample {
    request,
    path: at,
    old_value,
    new_value,
    old_copies_agreed: counts.old_differed == 0,
    new_stood_out: counts.new_stood_out > 0,
  }
}

// How each two of a request's replies differ at one site.
type Differences {
  between_old: read Difference?,
  first_to_new: read Difference?,
  second_to_new: read Difference?,
}

fn Differences.stood_out(self, request: Str, at: Str, counts: Counts) -> Outliers? {
  var outliers = Outliers.standing_out(counts)
  if counts.new_differed > 0 and (@first_to_new else @second_to_new) is some(shown) {
    outliers.samples = [sample_of(request, at, shown.left, shown.right, counts)]
  }

  outliers.unless_empty()
}

fn Differences.alone(
  self,
  direction: Direction,
  request: Str,
  at: Str,
  counts: Counts,
) -> Outliers? {
  // A difference's direction is that of its right reply, so the left one's is the opposite.
  back = direction.opposite
  var outliers = Outliers {
    first_old: Int(goes(@between_old, back) and goes(@first_to_new, back)),
    second_old: Int(goes(@between_old, direction) and goes(@second_to_new, back)),
  }

  if goes(@second_to_new, direction)
      and @first_to_new?.toward(direction) is some((old_value, new_value)) {
    outliers.new = 1
    outliers.samples = [sample_of(request, at, old_value, new_value, counts)]
  }

  outliers.unless_empty()
}

fn goes(difference: read Difference?, direction: Direction) -> Bool {
  difference?.toward(direction) is not none
}

fn all_sites(
  a: Map<Site, Difference>,
  b: Map<Site, Difference>,
  c: Map<Site, Difference>,
) -> List<Site> {
  claim every site: Site {
    result.has(site) == (a.has(site) or b.has(site) or c.has(site))
  }

  a.keys() + b.keys() + c.keys()
}

fn amount(differences: Map<Site, Difference>, site: Site) -> Int {
  differences.get(site)?.amount else 0
}

spec fn is_noted(all: Map<Site, Tally>, site: Site) -> Bool {
  all.get(site) is some(each) and each.old_differed + each.new_differed > 0
}

// Whether the new reply differs from an old one by more than the order of its lists.
pub spec fn changes_contents(triple: Triple) -> Bool {
  value.parse(triple.first_old) returns first
    and value.parse(triple.second_old) returns second
    and value.parse(triple.new) returns new
    and not (diff.same_contents(first, new) and diff.same_contents(second, new))
}
