// A crowd is the paths on which a copy was the outlier in one way in one request, and that might be
// collapsed into one. Which keys will be collapsed isn't known until the report, so each path
// records where the rest of its crowd parts from it.

import ./diff { Aspect, Site }
import ./evidence
import ./path
import ./tally { Tally, Way }

// For one step of a path, how many paths of its crowd differ from it.
pub data Parting {
  here: Size = 0,       // In this step.
  elsewhere: Size = 0,  // In some other step.
}

// What the paths of a crowd have in common.
type Crowd { depth: Int, aspect: Aspect, way: Way, of_copy: Int }

// Records its crowds in each tally of one request.
pub fn count_crowds(edit tallies: Map<Site, Tally>) {
  claim every site, tally in old tallies {
    tallies.get(site) is some(now) and now.counts() == tally.counts()
  }

  claim if evidence.is_consistent(old tallies) { evidence.is_consistent(tallies) }

  for crowd, sites in form_crowds(tallies) {
    for at, partings in partings_of(sites.map(site => site.path[..])) {
      edit outliers =
        tallies[sites[at]].outliers(crowd.way) else panic("a crowd only has sites with an outlier")
      outliers.crowding += sites.size
      add(edit outliers.partings, partings)
    }
  }
}

fn form_crowds(tallies: Map<Site, Tally>) -> Map<Crowd, List<Site>> {
  var crowds = Map<Crowd, List<Site>>()
  for site, tally in tallies {
    for way in Way.all {
      outliers = tally.outliers(way) else continue
      for of_copy, count in outliers.by_copy() {
        if count == 0 { continue }
        joined = Crowd { depth: path.depth(site.path), aspect: site.aspect, way, of_copy }
        crowds.get_or_insert(joined, []).push(site)
      }
    }
  }

  crowds
}

// For each of some different paths of one depth, a Parting for each step.
fn partings_of(crowd: [Str]) -> List<List<Parting>> {
  var all = List.filled(crowd.size, List<Parting>())
  if crowd.size < 2 { return all }

  steps = crowd.map(each => path.written_steps(each))
  var starts = List.filled_by(crowd.size, at => crowd[at].size - steps[at].sum(step => step.size))
  for level in 0..steps[0].size {
    here = count_unlike(steps.map(each => each[level]))

    // Most steps are the same in all of the paths, and then each two must differ elsewhere.
    elsewhere: List<Int> = if here[0] == 0 {
      List.filled(crowd.size, crowd.size - 1)
    } else {
      count_unlike(List.filled_by(crowd.size, at => {
        (crowd[at][..starts[at]], crowd[at][starts[at] + steps[at][level].size..])
      }))
    }

    for at in 0..crowd.size {
      all[at].push(Parting { here: here[at], elsewhere: elsewhere[at] })
      starts[at] += steps[at][level].size
    }
  }

  all
}

// For each item, how many of the others aren't equal to it.
fn count_unlike<T: Key + Copy>(items: [T]) -> List<Int> {
  var copies = Map<T, Int>()
  for item in items { copies.increment(item) }
  items.map(item => items.size - copies[item])
}

pub fn add(edit total: List<Parting>, more: [Parting]) {
  claim every level: Int {
    at_level(total, level).here == at_level(old total, level).here + at_level(more, level).here
      and at_level(total, level).elsewhere
        == at_level(old total, level).elsewhere + at_level(more, level).elsewhere
  }

  total.grow_to(more.size, Parting {})
  for level, parting in more {
    total[level].here += parting.here
    total[level].elsewhere += parting.elsewhere
  }
}

pub spec fn at_level(all: [Parting], level: Int) -> Parting { all.get(level) else Parting {} }

// How many of a crowd are known not to be among the paths that `collapsed` stands for. Its
// `[]` stands for several paths only at `named_levels`.
pub fn outsiders(all: [Parting], collapsed: Str, named_levels: [Size]) -> Size {
  if all.is_empty() { return 0 }

  var steps = path.written_steps(collapsed)
  for level in named_levels {
    if steps[level] == "[]" { steps[level] = ".*" }
  }

  has_one_star = steps.count(step => step == ".*") == 1
  var most: Size = 0
  for level, parting in all {
    if steps[level] != ".*" {
      most = max(most, parting.here)
    } else if has_one_star {
      most = max(most, parting.elsewhere)
    }
  }

  most
}
