// Judges one aspect of one collapsed path, from the tallies of all the paths that it stands for.

import ./tally { Counts, Sample, Tally }

pub type Verdict =
  | always_agreed   // The old copies never disagreed here, and the new version did.
  | beyond_noise    // The old copies vary here, but the new version stands out too often.
  | agreed_for_key  // They vary under other keys of this collapsed path, but not under this one.
  | noise           // The new version varies here no more than the old copies do.

pub data Pool {
  all: Tally = Tally {},
  members: Int = 0,

  // The part of `all` from members on which the old copies always agreed and the new one didn't,
  // and the best score of any of them. Noise under other keys mustn't explain these away.
  unexplained: Tally = Tally {},
  unexplained_score: F64 = 0.0,
}

pub fn Pool.add(edit self, member: Tally, is_anonymous: Bool) {
  claim @unexplained.counts.new_differed
    == old @unexplained.counts.new_differed
      + if member.counts.old_differed == 0 and not is_anonymous {
        member.counts.new_differed
      } else {
        0
      }

  @all.add(member)
  @members += 1
  if member.counts.is_unexplained() and not is_anonymous {
    @unexplained.add(member)
    @unexplained_score = max(@unexplained_score, sign_test(member.counts))
  }
}

pub fn Pool.verdict(self, threshold: F64) -> Verdict {
  if @all.counts.is_unexplained() { return :always_agreed }
  if @pooled_score() >= threshold { return :beyond_noise }
  if @unexplained.counts.new_differed > 0 { :agreed_for_key } else { :noise }
}

pub fn Pool.score(self) -> F64 { max(@pooled_score(), @unexplained_score) }

// Samples that show why the pool got this verdict.
pub fn Pool.samples(self, verdict: Verdict) -> List<Sample> {
  if verdict is :agreed_for_key { @unexplained.samples } else { @all.samples }
}

// Members that stand out in the same request aren't independent, so the variance is taken to be
// larger by the size of the average crowd.
fn Pool.pooled_score(self) -> F64 {
  if @all.crowding == 0 { return 0.0 }
  crowd = min(F64(@all.crowding) / F64(@all.counts.any_stood_out()), F64(@members))
  sign_test(@all.counts) / crowd.sqrt()
}

// Tests the new version against the noisier old copy. Taking the noisier one allows for copies that
// aren't quite alike, as when the one that's asked second is seldom alone in its clock's reading.
fn sign_test(counts: Counts) -> F64 {
  by_new = F64(counts.new_stood_out)
  by_old = F64(counts.old_stood_out())
  if by_new <= by_old { 0.0 } else { (by_new - by_old) / (by_new + by_old).sqrt() }
}
