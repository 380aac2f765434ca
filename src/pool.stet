// Judges one aspect of one collapsed path, from the tallies of all the paths that it stands for.

import big { Integer }
import ./crowd
import ./diff { Direction }
import ./path { has_name }
import ./tally { Sample, Tally, Way, alone_in, max_samples }

// The two that end in `_for_key` are given for a named item just as for a collapsed key.
pub type Verdict =
  | always_agreed  // The old copies never disagreed here, and the new version did.
  | beyond_noise  // The old copies vary here, but the new version stands out too often.
  | agreed_for_key  // They vary here, but not under a key or name where the new version differs.
  | beyond_noise_for_key  // Under one key or name, the new version stands out too often.
  | one_sided  // None of those, but the new version is alone blank, or alone filled, too often.
  | noise  // The new version varies here no more than the old copies do, or the path is muted.

pub data OneSided {
  direction: Direction,
  new_alone: Size,  // How often the new version was alone in that direction.
  old_alone: Size,  // The larger of the old copies' counts.
}

// A named item that is a suspect by itself.
pub data SuspectItem {
  path: Text,  // Its finding's, with the name, as in `$.headers[="Date"].value`.
  new_differed: Size,
}

// The evidence that the new version is one-sided.
pub data Leaning { one_sided: OneSided, score: F64, samples: List<Sample> }

// The sum of some paths' tallies.
pub data Group {
  tally: Tally = Tally {},
  members: Int = 0,

  // For each way, the tally's crowding without the paths that are known not to be members.
  crowding: [Size; 3] = [0; 3],
}

pub data Pool {
  named_levels: List<Size>,  // Which steps of its path stand for names.
  all: Group = Group {},

  // The parts of `all` that are under keys or names with a history, by their own paths. Noise under
  // others mustn't explain these away.
  by_key: Map<Text, Group> = Map(),
}

// `path` is the pool's. `own_path` is none if the member has no history apart from the pool's.
pub fn Pool.add(edit self, member: Tally, path: Str, own_path: Str?) {
  claim every part: Text? {
    is_added = part is none or (part is some(a) and own_path is some(b) and a == b)
    @old_differed(part)
        == (old self).old_differed(part) + if is_added { member.old_differed } else { 0 }
      and @new_differed(part)
        == (old self).new_differed(part) + if is_added { member.new_differed } else { 0 }
  }

  claim if (old self).is_blameless() and member.is_blameless() { @is_blameless() }

  @all.add(member, path, @named_levels)
  if own_path is some(key) {
    @by_key.get_or_insert(key, Group {}).add(member, key, @named_levels)
  }
}

pub fn Pool.verdict(self, threshold: F64) -> Verdict {
  claim if result is :noise {
    every part: Text? { @old_differed(part) > 0 or @new_differed(part) == 0 }
  }

  claim if @is_blameless() and threshold > 0.0 { result is :noise }

  if @all.is_unexplained() { return :always_agreed }
  if reaches(@all.score(:stood_out), threshold) { return :beyond_noise }
  if @by_key.any((_, group) => group.is_unexplained()) { return :agreed_for_key }
  if @by_key.any((_, group) => reaches(group.score(:stood_out), threshold)) {
    :beyond_noise_for_key
  } else {
    :noise
  }
}

// Whether the new version differed where the old copies always agreed, on the whole path or under
// one key or name. The verdict doesn't say, since `beyond_noise` comes before `agreed_for_key`.
pub fn Pool.has_unexplained(self) -> Bool {
  @all.is_unexplained() or @by_key.any((_, group) => group.is_unexplained())
}

pub fn Pool.score(self, threshold: F64) -> F64 {
  var best = @all.score(:stood_out)
  for _, group in @by_key {
    if group.is_suspect(threshold) { best = max(best, group.score(:stood_out)) }
  }

  best
}

// Samples that show why the pool got this verdict.
pub fn Pool.samples(self, verdict: Verdict, threshold: F64) -> List<Sample> {
  match verdict {
    :agreed_for_key => @samples_under(group => group.is_unexplained())
    :beyond_noise_for_key => @samples_under(group => group.is_suspect(threshold))
    :beyond_noise => {
      // A change under a steady key is the surest, and is why muting leaves the finding a suspect.
      surest = @samples_under(group => group.is_unexplained())
      others =
        @all.tally.samples().filter(each => surest.all(shown => shown.request != each.request))
      surest + others.first_items(max_samples - surest.size)
    }
    :always_agreed | :one_sided | :noise => @all.tally.samples()
  }
}

// The best samples under some of the keys or names that have a history.
fn Pool.samples_under(self, is_shown: fn(Group) -> Bool) -> List<Sample> {
  var shown = Tally {}
  for _, group in @by_key {
    if is_shown(group) { shown.add(group.tally) }
  }

  shown.samples()
}

pub fn Pool.suspect_items(self, threshold: F64) -> List<SuspectItem> {
  var items = List<SuspectItem>()
  for own_path, group in @by_key {
    if has_name(own_path) and (group.is_suspect(threshold) or group.is_one_sided(threshold)) {
      items.push(SuspectItem { path: own_path, new_differed: group.tally.new_differed })
    }
  }

  items.sort_by(item => (-item.new_differed, item.path[..]))
  items
}

// The strongest leaning of the pool or one of its keys or names, if any reaches the threshold.
pub fn Pool.leaning(self, threshold: F64) -> Leaning? {
  claim if @is_blameless() and threshold > 0.0 { result is none }

  var found = List<(Str, Leaning)>()
  for direction in Direction.all {
    if @all.leaning(direction, threshold) is some(leaning) { found.push(("", leaning)) }
    for key, group in @by_key {
      if group.leaning(direction, threshold) is some(leaning) { found.push((key, leaning)) }
    }
  }

  // A tie goes to blank, then to the whole pool and then by key, whatever order the keys came in.
  best = try found.max_by(each => each.1.score)
  tied = found.filter(each => each.1.score == best.1.score)
  tied.min_by(((key, leaning)) => (leaning.one_sided.direction is :filled, key)).map(each => each.1)
}

// A threshold such as 3 / √3 was rounded by its caller, so it can be this far above the score √3.
const rounding_error = 1e-15

fn reaches(score: F64, threshold: F64) -> Bool { score * (1.0 + rounding_error) >= threshold }

fn Group.add(edit self, member: Tally, path: Str, named_levels: [Size]) {
  @tally.add(member)
  @members += 1
  for way in Way.all {
    outliers = member.outliers(way) else continue
    @crowding[Int(way)] += outliers.crowding
      - crowd.outsiders(outliers.partings, path, named_levels)
  }
}

fn Group.is_unexplained(self) -> Bool { @tally.counts().is_unexplained() }

fn Group.is_suspect(self, threshold: F64) -> Bool {
  @is_unexplained() or reaches(@score(:stood_out), threshold)
}

fn Group.is_one_sided(self, threshold: F64) -> Bool {
  Direction.all.any(direction => @leaning(direction, threshold) is not none)
}

fn Group.leaning(self, direction: Direction, threshold: F64) -> Leaning? {
  claim if @tally.is_blameless() and threshold > 0.0 { result is none }

  way = alone_in(direction)
  alone = try @tally.outliers(way)
  score = @score(way)
  if not reaches(score, threshold) { return none }
  one_sided = OneSided { direction, new_alone: alone.new, old_alone: alone.by_old() }
  Leaning { one_sided, score, samples: alone.samples }
}

// Tests the new version against the noisier old copy. Taking the noisier one allows for copies that
// aren't quite alike, as when the one that's asked second is seldom alone in its clock's reading.
fn Group.score(self, way: Way) -> F64 {
  claim if (@tally.outliers(way)?.new else 0) == 0 { not (result > 0.0) }

  outliers = @tally.outliers(way) else return 0.0
  (by_new, by_old, crowding) = (outliers.new, outliers.by_old(), @crowding[Int(way)])
  if crowding == 0 or by_new <= by_old { return 0.0 }

  // Members that are counted in the same request aren't independent, so the variance is taken to be
  // larger by the size of the average crowd, which is `together / times`.
  by_any = outliers.by_copy().sum()
  (together, times) = if crowding / by_any < @members {
    (Int(crowding), by_any)
  } else {
    (@members, 1)
  }

  root_of_ratio(
    Integer.from_int(by_new - by_old).mul_int(by_new - by_old).mul_int(times),
    Integer.from_int(by_new + by_old).mul_int(together),
  )
}

// Nothing is rounded until the ratio is in its lowest terms. So equal ratios have the same root,
// and one such as 3 or 1.4 comes out as just that.
fn root_of_ratio(above: Integer, below: Integer) -> F64 {
  common = above.magnitude.gcd(below.magnitude).to_integer()
  root_of_quotient(above, common) / root_of_quotient(below, common)
}

fn root_of_quotient(multiple: Integer, factor: Integer) -> F64 {
  (multiple.divide_to_float(factor) else panic("a product of three counts fits in a float")).sqrt()
}

// These count the part of the pool that has an own path, or for none, all of it.
pub spec fn Pool.old_differed(self, part: Text?) -> Int {
  key = part else return @all.tally.old_differed
  if @by_key.get(key) is some(group) { group.tally.old_differed } else { 0 }
}

pub spec fn Pool.new_differed(self, part: Text?) -> Int {
  key = part else return @all.tally.new_differed
  if @by_key.get(key) is some(group) { group.tally.new_differed } else { 0 }
}

pub spec fn Pool.is_blameless(self) -> Bool {
  @all.tally.is_blameless() and every _, group in @by_key { group.tally.is_blameless() }
}
