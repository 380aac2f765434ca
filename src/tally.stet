// What is known about one aspect of one path, over any number of requests.

import json { Json }
import ./crowd { Parting }
import ./diff { Direction }

pub const max_samples = 3

// A count for the first old copy, the second and the new version.
pub type ByCopy = [Int; 3]

// Each count is of requests. A copy *stands out* in a request if the other two are closer to each
// other than either is to it. If the new version behaves like the old, it stands out no more often
// than an old copy does.
pub data Counts {
  old_differed: Size = 0,  // The old copies disagreed.
  new_differed: Size = 0,  // The new version disagreed with them.
  first_old_stood_out: Size = 0,
  second_old_stood_out: Size = 0,
  new_stood_out: Size = 0,
}

// A request in which the new version disagreed.
pub data Sample {
  request: Text,
  path: Text,
  old_value: Text,
  new_value: Text,
  old_copies_agreed: Bool,
  // It was the odd one out. A sample that was saved earlier may not say.
  new_stood_out: Bool = false,
}

pub Sample is Json { omits_defaults = true }

// The ways in which one copy can be the outlier in a request. It can stand out, or it can
// be *alone*, by differing from both others in one direction. A new version that's stuck on a blank
// may be only the latter.
pub type Way = stood_out | alone_blank | alone_filled

pub table alone_in(direction: Direction) -> Way {
  :blank  => :alone_blank
  :filled => :alone_filled
}

// In how many requests each copy was the outlier in one way. In a list, several copies can be alone
// at once.
pub data Outliers {
  first_old: Size = 0,
  second_old: Size = 0,
  new: Size = 0,

  // For each of those times, the number of paths like this one on which that copy was the outlier.
  // A hundred keys that hold one timestamp are one piece of evidence, and not a hundred.
  crowding: Size = 0,
  partings: List<Parting> = [],  // For each step of the path, or empty if none is known.

  // Of requests in which the new version was alone. For standing out, it only has to have differed.
  samples: List<Sample> = [],
}

pub Outliers is Json { omits_defaults = true }

pub data Tally {
  old_differed: Size = 0,
  new_differed: Size = 0,

  // Each is none until it has a count or a sample.
  stood_out: Outliers? = none,
  blank: Outliers? = none,
  filled: Outliers? = none,
}

pub fn Tally.outliers(self, way: Way) -> edit Outliers? {
  match way {
    :stood_out => @stood_out
    :alone_blank => @blank
    :alone_filled => @filled
  }
}

// The tally's numbers, as a finding shows them.
pub fn Tally.counts(self) -> Counts {
  Counts {
    old_differed: @old_differed,
    new_differed: @new_differed,
    first_old_stood_out: @stood_out?.first_old else 0,
    second_old_stood_out: @stood_out?.second_old else 0,
    new_stood_out: @stood_out?.new else 0,
  }
}

// The best of the requests in which the new version differed.
pub fn Tally.samples(self) -> List<Sample> { @stood_out?.samples else [] }

// The copies that stood out in `counts`, with no crowds or samples yet.
pub fn Outliers.standing_out(counts: Counts) -> Outliers {
  Outliers {
    first_old: counts.first_old_stood_out,
    second_old: counts.second_old_stood_out,
    new: counts.new_stood_out,
  }
}

pub fn Outliers.by_copy(self) -> ByCopy { [@first_old, @second_old, @new] }

// How often the noisier of the old copies was the outlier.
pub fn Outliers.by_old(self) -> Size { max(@first_old, @second_old) }

pub fn Outliers.unless_empty(take self) -> Outliers? {
  if @by_copy().sum() == 0 and @crowding == 0 and @partings.is_empty() and @samples.is_empty() {
    none
  } else {
    self
  }
}

// Counts one request, from how far apart each two of its replies are.
pub fn Counts.of_request(between_old: Int, first_to_new: Int, second_to_new: Int) -> Counts {
  require between_old >= 0, first_to_new >= 0, second_to_new >= 0

  claim (result.old_differed == 1) == (between_old > 0)
  claim if between_old == 0 {
    (result.new_differed == 1) == (first_to_new + second_to_new > 0)
  }

  // Matching one old copy is never held against the new version.
  claim if first_to_new == 0 and second_to_new == between_old {
    result.new_differed == 0 and result.new_stood_out == 0
  }

  // If one old copy lacks the path's parent, the new version can only be compared with the other.
  new_differed = if between_old > 0 {
    first_to_new > 0 and second_to_new > 0
  } else {
    first_to_new > 0 or second_to_new > 0
  }

  Counts {
    old_differed: Int(between_old > 0),
    new_differed: Int(new_differed),
    first_old_stood_out: Int(second_to_new < min(between_old, first_to_new)),
    second_old_stood_out: Int(first_to_new < min(between_old, second_to_new)),
    new_stood_out: Int(between_old < min(first_to_new, second_to_new)),
  }
}

// Whether the new version differed where the old copies always agreed.
pub fn Counts.is_unexplained(self) -> Bool { @old_differed == 0 and @new_differed > 0 }

// How often the noisier of the old copies stood out.
pub fn Counts.old_stood_out(self) -> Size { max(@first_old_stood_out, @second_old_stood_out) }

pub fn Counts.any_stood_out(self) -> Int {
  @first_old_stood_out + @second_old_stood_out + @new_stood_out
}

// Adds another finding's counts. This and `is_blameless` are only here for callers.
pub fn Counts.add(edit self, other: Counts) {
  @old_differed += other.old_differed
  @new_differed += other.new_differed
  @first_old_stood_out += other.first_old_stood_out
  @second_old_stood_out += other.second_old_stood_out
  @new_stood_out += other.new_stood_out
}

pub spec fn Counts.is_blameless(self) -> Bool { @new_differed == 0 and @new_stood_out == 0 }

pub fn Tally.add(edit self, other: Tally) {
  claim every measure: Measure {
    @count(measure) == (old self).count(measure) + other.count(measure)
  }

  @old_differed += other.old_differed
  @new_differed += other.new_differed
  add_outliers(edit @stood_out, other.stood_out)
  add_outliers(edit @blank, other.blank)
  add_outliers(edit @filled, other.filled)
}

fn add_outliers(edit total: Outliers?, other: Outliers?) {
  claim every part: Part {
    count_part(total, part) == count_part(old total, part) + count_part(other, part)
  }

  more = other else return
  var sum = total.take() else Outliers {}
  sum.first_old += more.first_old
  sum.second_old += more.second_old
  sum.new += more.new
  sum.crowding += more.crowding
  crowd.add(edit sum.partings, more.partings)
  for sample in more.samples { keep_sample(edit sum.samples, sample) }
  total = sum
}

// Keeps the best sample of each of the best few requests. Which those are doesn't depend on the
// order in which they come, so merged summaries have the same samples as one.
fn keep_sample(edit samples: List<Sample>, sample: Sample) {
  at = samples.partition_point(kept => not sample.is_better_than(kept))
  if at >= max_samples or samples[..at].any(kept => kept.request == sample.request) { return }
  samples.retain(kept => kept.request != sample.request)
  samples.insert(at, sample)
  samples.truncate(max_samples)
}

// A request in which the old copies agreed makes the clearest sample, and then one in which the new
// version stood out. The rest only breaks ties.
fn Sample.is_better_than(self, other: Sample) -> Bool { @rank() < other.rank() }

fn Sample.rank(self) -> (Bool, Bool, Str, Str, Str, Str) {
  (not @old_copies_agreed, not @new_stood_out, @request, @path, @old_value, @new_value)
}

pub spec fn Tally.is_blameless(self) -> Bool { @new_differed == 0 and @is_consistent() }

// The new version can only be the outlier in a request in which it differed.
pub spec fn Tally.is_consistent(self) -> Bool {
  every way: Way { count_part(@outliers(way), :new) <= @new_differed }
}

// Names each number in a Tally, for claims.
pub type Measure = old_differed | new_differed | outliers(Way, Part)

pub type Part = first_old | second_old | new | crowding | parting_here(Int) | parting_elsewhere(Int)

pub spec fn Tally.count(self, measure: Measure) -> Int {
  match measure {
    :old_differed => @old_differed
    :new_differed => @new_differed
    :outliers(way, part) => count_part(@outliers(way), part)
  }
}

spec fn count_part(outliers: Outliers?, part: Part) -> Int {
  found = outliers else return 0
  match part {
    :first_old => found.first_old
    :second_old => found.second_old
    :new => found.new
    :crowding => found.crowding
    :parting_here(level) => crowd.at_level(found.partings, level).here
    :parting_elsewhere(level) => crowd.at_level(found.partings, level).elsewhere
  }
}
