# Notes

## Open questions
- Should "as if it had been seen once" go further? It's taken literally, so `agreed_for_key` is still
  said without a comparison wherever it would be for a key or name that was seen once. That's under a
  collapsed word that isn't made up, and where another key or name in the path has a history but
  nothing that's judged with it was compared.
- Did the old copies "agree" in a request where one lacked the path's parent? A sample's
  `old_copies_agreed` says so, as `always_agreed` does. So such a sample comes before one in which they
  differed and the new version was the odd one out, though it may show only noise.
- What if a trusted field, such as `sku`, holds a list whose order varies? Its whole value is taken to
  include that order. So if its item has other noise too, the item can be compared under `[?]`.

## Rules that must always hold
1. A difference on a path where the old copies always agreed is never dismissed as noise, even if
   the path is muted. A collapsed id or made-up word that was seen once is judged with the other
   keys in its place, and an item with no name, or one that was seen once, with the other items.
   If the old copies never both had a collapsed key or a name in one request, what it holds is judged
   as if it had been seen once, though its presence isn't. A finding on which they never disagreed at
   all is a suspect, even if they were never compared there.
2. A list whose order varies is still checked for its contents. More widely, one kind of noise on a
   path never excuses another kind of difference there.
3. Summaries of separate batches, saved or not, merge to the same counts, samples and report as one
   combined batch, including the listed items and what's unused.
4. Collapsing changing keys never hides a difference under a key that keeps coming back, even one on
   which the old copies sometimes disagree, unless the caller declared the keys interchangeable. The
   only other exception is what's held by a key that the old copies never both had.
5. A new version that, in each request, answers as one of the old copies does is never a suspect,
   whatever identities are given.
6. The rule on blanks only turns noise into a suspect. It never changes any other suspect's verdict,
   score, counts or samples. Any suspect does list an item that's only `one_sided` by itself.
7. Noise in one item never excuses a difference in an item with another name that keeps coming back,
   unless the caller declared them interchangeable. The only other exception is what's held by a name
   that the old copies never both had.
8. Whatever identities are given, even wrong ones, a change in a list's contents is still counted.
9. Muting changes no count, and no finding on a path that it doesn't cover.
10. Every finding is still in the report, exactly once, whatever is muted.

## Other rules
- Replies are compared by value. Key order, escapes, a byte-order mark and a number's spelling don't
  count, and numbers aren't rounded. A repeated key keeps its last value.
- Half a surrogate pair is a character of its own. A path shows a key that has one as U+FFFD and
  then the key's JSON.
- A reply that isn't JSON is compared whole, as bytes, and has a type of its own.
- A key that is null is present. Where a key is missing or its type differs, nothing under it
  counts.
- A unique field named id, _id, uuid, key, name or sku is trusted most when items are paired, at any
  depth. A match there outweighs one matching value in a field with another name, however few ids
  two lists share.
- Such a field is compared whole, so `[1, 2]` and `[2, 1]` are different ids. An item whose id the
  other list lacks is still paired with one that differs from it only in the order of its lists.
- If such a field is the item's own, and one list has all of the other's values in it, only another
  such field can outweigh it.
- Items whose own ids differ aren't made the same item by an id further in, such as their owner's.
- Items are more alike for each value that they share, and more so for a rare one. If most items
  haven't moved, two in the same position are only parted for a partner that also shares as many
  values, or shares what's taken for their id.
- Two items in the same position are still compared under `[?]` if they differ in what's taken for
  their id. Without a trusted field, that's any unique one with half of its values in both lists.
- A list's order is judged only among the items that both lists have equally often. If an item is
  repeated and only some of its copies changed, none of them counts.
- "New differed" counts requests in which the new version matched neither old copy, or differed from
  the only one that had the path.
- The odd one out is the reply that's further from both others than they are from each other, by the
  number of values that differ or by length. How far apart two numbers are doesn't count.
- A collapsed path's score is divided by the square root of how many of its keys stand out together
  in a request. That number can be taken too high, and never too low: it includes fixed fields beside
  the keys, and on a path with several `*`, some other fields. A `[]` with names counts as a `*`,
  and the `[?]` beside it as a fixed field.
- A reply that isn't JSON is never a blank, even if it's empty. Zero against `""` or `false` is a
  difference in type, where neither is a blank.
- A copy isn't alone on a path if another copy lacks its parent. In a list, it can be alone by one
  item against one copy and by another item against the other, and in both directions at once.
- A `one_sided` finding's n, m, score and samples are all of the whole path, or all of one key,
  whichever scores highest. Ties go to blank, then to the whole path, then to the first key as text.
  Its samples quote the first old copy.
- Each rule on the order of samples breaks the ties of the one before. Samples of one request go by
  their paths, and then their values.
- A sample quotes the first value that differs on its path. Among items with one name or none, that
  may be a noisy one. Values are cut to about 60 bytes, which include the place where they first differ.
- In a path, a key's `.`, `[`, `*`, `?`, `%` and control characters are percent-encoded. So are a
  name's, and its `"`, so the number 1.5 is `[=1%2E5]`.
- When words are collapsed, the number of keys that the average object holds is rounded down.
- A threshold may have been rounded, so a score that's short of it by one part in 10^15 reaches it.
- Equal scores are ranked by how often the new version differed, and then by path.
- A saved summary is refused if a path's counts contradict each other or its parent's.
- An identity is well formed if its path is `$` and then keys, `.*` and `[]`, its field is keys and
  isn't empty, and each key is spelled just as a report would spell it.
- An identity's `[]` also matches `[?]`, and its `.*` also matches `.?`.
- Two items that are paired within one name are compared under that name, however unlike they are.
  Nameless ones that the guess takes for different things are compared under `[?]`.
- In a name's presence, two lists are as far apart as their numbers of items with that name.
- A name's requests are counted over the whole collapsed path of its list. One request is one,
  however many of its lists there had the name.
- The old copies both had a key or name if they once had it in the same object or list, anywhere on
  that one's collapsed path. What it holds is its own type, value, length, order and key count, and
  all below it.
- Under a key or a name with a history, the items that have none are also judged as one group, apart
  from the items beside them that have one. Keys are grouped in the same way.
- A listed item's path has `[]` or `*` for each name or key in it that has no history.
- An identity is used if it names an item in any of the three replies, even one that's compared with
  nothing. One that always loses to an earlier identity is unused.
- An interchangeable path has matched if it ends in `.*` or `[]`, and a key or an item, named or
  not, was counted there.
- A muted path is matched against paths as the report collapses them, both for findings and for
  what's unused. So `$.users.u7` is unused once that key is collapsed, and so is `$.?` where no keys
  change. `[]` doesn't match `[?]`, nor `.*` `.?`, and a route without its `$` covers nothing.
- If the old copies always agreed under just one key or name of a muted finding, and the new version
  differed there, the whole finding stays a suspect, with its verdict and all of its items.
