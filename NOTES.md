# Notes

## Open questions
- **What is a "path" inside a list?** We take all of a list's items to share one, as in
  `$.items[].price`. So if the old copies vary on one item's price, that is background for all, and
  a change in another item's price takes at least nine requests to become a suspect.
- **What if the old copies always agreed under one collapsed key, but not under the others?** We
  report a difference there, unless the key is an id or a made-up word that was seen just once, or
  the caller declared the keys interchangeable. Only such a key is replaced by `*` to find the
  background, so `$.host7.job1` is judged by `$.host7.*`, and not by `$.*.*`.
- **Does rule 4 also cover a recurring key on which the old copies sometimes disagree?** We take it
  to, so such a key is a suspect if it would be one uncollapsed. With thousands of them, one can
  reach the threshold by chance.
- **Should a caller be able to name the field that identifies a list's items?** We guess it, and a
  wrong guess makes a steady price look noisy, which hides a change in it. We guess wrong for an
  `id` that is only a row number, for `order_id` beside a varying `worker.name`, and for a feed
  whose members vary and whose items have both a position and a cursor.
- **Should lists that share no id be compared on a path of their own?** We use `[]`, since the ids
  may be made up for each reply. So one request in which the old copies return wholly different
  items makes every field noisy. A new path would stop that, but would move all findings on lists
  whose ids are made up.
- **Should a longer list's extra items be checked?** We count them only as length. So where the
  length varies, a `null` that the new version appends once is noise. We could check their types.
- **Should `.?` and `key_count` leave out fixed fields?** They're counted before we know which keys
  change. So beside made-up keys, a field that comes and goes excuses a lost key, and two that take
  turns, such as `hit` and `miss`, can excuse a changed value. We could count ids apart from words.
- **Should it be a suspect if the new version varies less?** We only ask how often it's the odd one
  out. So a timestamp that is now always 0 is noise, and so is the loss of a field that each old copy
  sends 40% of the time, however many requests show it.

## Rules that must always hold
1. A difference on a path where the old copies always agreed is never dismissed as noise.
2. A list whose order varies is still checked for its contents. More widely, one kind of noise on a
   path never excuses another kind of difference there.
3. Summaries of separate batches merge to the same counts as one combined batch.
4. Collapsing changing keys never hides a difference under a key that keeps coming back, unless the
   caller declared the keys interchangeable.
5. A new version that answers as an old copy does is never a suspect.

## Other rules
- Replies are compared by value. Key order, escapes, a byte-order mark and a number's spelling don't
  count, and numbers aren't rounded. A repeated key keeps its last value.
- Half a surrogate pair is a character of its own. A path shows a key that has one as U+FFFD and
  then the key's JSON.
- A reply that isn't JSON is compared whole, as bytes, and has a type of its own.
- A key that is null is present. Where a key is missing or its type differs, nothing under it
  counts.
- A unique field named id, _id, uuid, key, name or sku is trusted most when items are paired, at any
  depth. A match there outweighs one matching value in a field with another name, however few ids
  two lists share.
- If such a field is the item's own, and one list has all of the other's values in it, only another
  such field can outweigh it.
- Items whose own ids differ aren't made the same item by an id further in, such as their owner's.
- A list's order is judged only among the items that both lists have equally often. If an item is
  repeated and only some of its copies changed, none of them counts.
- "New differed" counts requests in which the new version matched neither old copy, or differed from
  the only one that had the path.
- The odd one out is the reply that's further from both others than they are from each other, by the
  number of values that differ or by length. How far apart two numbers are doesn't count.
- A collapsed path's score is divided by the square root of how many of its keys stand out together
  in a request. That number can be taken too high, and never too low: it includes fixed fields beside
  the keys, and on a path with several `*`, some other fields.
- A finding has up to three samples from different requests. Those in which the old copies agreed
  come first, and then they go by the request's text. Values are cut to about 60 bytes, which
  include the place where they first differ.
- In a path, a key's `.`, `[`, `*`, `?`, `%` and control characters are percent-encoded.
- When words are collapsed, the number of keys that the average object holds is rounded down.
- Equal scores are ranked by how often the new version differed, and then by path.
- A saved summary is refused if a path's counts contradict each other or its parent's.
