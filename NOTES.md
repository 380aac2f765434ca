# Notes

README.md explains the terms that are used here.

## Rules that must always hold
1. A difference on a path where the old copies always agreed is never dismissed as noise, even if the
   path is muted or they were never compared there. A collapsed key or a name with a history counts
   as a path of its own, and noise under the others never excuses a difference under it, even if the
   old copies sometimes disagree there too. The only exceptions are what README.md lists as having no
   history.
2. A change in a list's contents is counted however its order varies, and whatever identities are
   given, even wrong ones. More widely, one kind of noise on a path never excuses another kind of
   difference there.
3. Summaries of separate batches, saved or not, merge to the same counts, samples and report as one
   combined batch.
4. A new version that, in each request, answers as one of the old copies does is never a suspect,
   whatever identities are given.
5. Blanks only ever turn noise into a suspect. They can add to the items that another suspect lists,
   but never change its verdict, score, counts or samples.
6. Whatever is muted, every finding is in the report exactly once, with the same counts. A finding
   that no muted path covers doesn't change at all.

## Other rules

### Replies and paths
- Replies are compared by value. Key order, escapes, a byte-order mark and a number's spelling don't
  count, and numbers aren't rounded. A repeated key keeps its last value.
- A reply that isn't JSON has a type of its own and is compared as bytes. It's never a blank, even if
  it's empty.
- A key that is null is present. Where a key is missing or its type differs, nothing under it counts.
- Half a surrogate pair is a character of its own. A path shows a key that has one as U+FFFD and then
  the key's JSON.
- In a path, a key's `.`, `[`, `*`, `?`, `%` and control characters are percent-encoded. So are a
  name's, and its `"`, so the number 1.5 is `[=1%2E5]`.

### Pairing by a guess
- A unique field called `id`, `_id`, `uuid`, `key`, `name` or `sku` is trusted most, at any depth. A
  match there outweighs one matching value in any other field, however few ids two lists share. But an
  id further in, such as an owner's, doesn't make two items the same if their own ids differ.
- An id that's a list includes its order, so `[1, 2]` and `[2, 1]` are different ids. An item whose id
  the other list lacks is still paired with one that differs from it only in the order of its lists.
- Items are more alike for each value that they share, and more so for a rare one. If most items
  haven't moved, two in the same position are only parted for a partner that also shares as many
  values, or shares what's taken for their id.
- Two items that differ in what's taken for their id are compared under `[?]`, even in the same
  position. Without a trusted field, the id is any unique field with half of its values in both lists.
- A list's order is judged only among the items that both lists have equally often. If an item is
  repeated and only some of its copies changed, none of them counts.

### Identities and names
- An identity is well formed if its path is `$` and then keys, `.*` and `[]`, its field is keys and
  isn't empty, and each key is spelled just as a report would spell it.
- An identity's `[]` also matches `[?]`, and its `.*` also matches `.?`.
- Two items that are paired within one name are compared under that name, however unlike they are.
  Nameless ones that the guess takes for different things are compared under `[?]`.
- In a name's presence, two lists are as far apart as their numbers of items with that name.

### Collapsing and history
- When words are collapsed, the number of keys that the average object holds is rounded down.
- A key's or a name's history is gathered over its whole collapsed path. So the old copies both had it
  if they once had it in the same object or list, anywhere on that path.
- What a key or a name holds is its own type, value, length, order and key count, and all below it.
- Under a key or a name with a history, the items that have none are also judged as one group, apart
  from the items beside them that have one. Keys are grouped in the same way.
- A listed item's path has `[]` or `*` for each name or key in it that has no history.

### Scores and blanks
- A collapsed path's score is divided by the square root of how many of its keys stand out together
  in a request. That number can be taken too high, and never too low: it includes fixed fields beside
  the keys, and on a path with several `*`, some other fields. A `[]` with names counts as a `*`,
  and the `[?]` beside it as a fixed field.
- A threshold may have been rounded, so a score that's short of it by one part in 10^15 reaches it.
- Equal scores are ranked by how often the new version differed, and then by path.
- Zero against `""` or `false` is a difference in type, where neither is a blank.
- A copy isn't alone on a path if another copy lacks its parent. In a list, it can be alone by one
  item against one copy and by another item against the other, and in both directions at once.
- Among a `one_sided` finding's equal scores, blank comes first, then the whole path, and then the
  first key as text. Its samples quote the first old copy.

### Samples
- Each rule on the order of samples breaks the ties of the one before. Samples of one request go by
  their paths, and then their values.
- A sample quotes the first value that differs on its path. Among items with one name or none, that
  may be a noisy one. Values are cut to about 60 bytes, which include the place where they first
  differ.
- A character that isn't safe to print, such as a direction mark, is printed as U+FFFD. So two values
  that differ only there look the same in a printed sample.

### What's unused
- An identity is used if it names an item in any of the three replies, even one that's compared with
  nothing. One that always loses to an earlier identity is unused.
- An interchangeable path has matched if it ends in `.*` or `[]`, and a key or an item, named or
  not, was counted there.
- A muted path is matched against paths as the report collapses them, both for findings and for
  what's unused. So `$.users.u7` is unused once that key is collapsed, and so is `$.?` where no keys
  change. `[]` doesn't match `[?]`, nor `.*` `.?`, and a route without its `$` covers nothing.

### Saved summaries
- A saved summary is refused if a path's counts contradict each other or its parent's.
- What an earlier release didn't save is taken as follows. No copy was alone blank or alone filled,
  both old copies had every key and name, items had no identity, and a sample's `new_stood_out` is
  false.
