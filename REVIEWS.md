# Reviews

## 2027-01-08, at 4d2ee10
I tried these through a caller that isn't committed, and found nothing wrong with them:
- 3,000 random batches with odd keys, routes and identities. Each was also shuffled, split, saved and
  merged, run with the old copies swapped, run with the new version copying an old one, and muted at
  random paths.
- Spellings of numbers and strings, half surrogate pairs, replies that aren't JSON or are too deep,
  and a saved summary cut at every byte.
- 200,000 shuffled records, with and without names, 500,000 tied items, 100,000 changing keys, a
  1,000 by 1,000 matrix and 1,000 levels. The slowest, the matrix, took 7 s.

I also tried the threshold's edge, tied scores and the limits that README.md names. Below, three values
are those of the first old copy, the second and the new version, and the threshold is the default.

### Bugs
1. **A collapsed path whose score is exactly the threshold can be called noise.**
   - Input: each of 20 requests has 5 keys of its own, from `u0` to `u99`, in all three replies. Each
     holds `{"at": A}`, where A is 101, 102 and 103. In 9 requests, the new version sends 0 under all 5.
   - Right answer: `$.*.at` (value) is `one_sided`. Its score is 45 / √45 / √5 = 3, and README.md makes
     it a suspect "if that score reaches the threshold". With 4 or 6 keys a request, it is one.
   - It printed `0 suspects in 20 requests`. Of 1 to 100 keys a request, 13 sizes do so, including 7
     and 20.
   - `beyond_noise` is missed too. Let each of the 20 replies be a list of 5 items `{"id": N, "c": C}`,
     with ids of that request's own and `$` by `id`. C is 1, 1 and 2 in 9 requests, and 1, 2 and 3 in
     the rest. `$[].c` should be a suspect with score 3, as it is with 4 or 6 items, but it's noise.
2. **Equal scores can be ranked in the wrong order.**
   - Input: one request, with `$.items` by `id`. Each reply is
     `{"z": X, "items": [{"id": 1, "c": X}, {"id": 2, "c": X}]}`, where X is 1, 1 and 2.
   - Right answer: both paths score 1, and NOTES.md ranks equal scores by how often the new version
     differed. So `$.items[].c`, with 2, comes before `$.z`, with 1.
   - It put `$.z` first. Both print as `score 1.0`, and the other's `score` is 0.9999999999999999.

### For the owner to decide
These follow the written rules, but could hurt a user.

Muting:
- **One error from an old copy lets muting hide a dropped field.** Take the muting ticket's case 1, but
  let the new version send `{}` in all 100 requests, and the second old copy `{"error": "busy"}` in one.
  With `$.took_ms` muted, there are no suspects. The ticket asks for that, but the open question in
  NOTES.md says that a dropped field "is still reported".
- **One rare item can undo muting.** Take that ticket's case 5, but let `id` be 2 in the last two
  requests. With `$[].ms` muted, it's still `beyond_noise` with score 8, and the report doesn't say why
  it wasn't muted. The same happened in 1,000 random requests over 200 ids. Declaring `$[]`
  interchangeable mutes it, but then no name is judged by itself on any other field either.
- **A steady time can't be muted.** If `took_ms` is always 20, 20 and 5, it stays a suspect. This and
  the last case depart from the ticket, as the open question in NOTES.md says.

False alarms:
- **A key that only one request had is given a history if two named items hold it.** In request N of
  100, the reply is `[{"id": 1, "by": {"uN": V}}, {"id": 2, "by": {"uN": V}}]`. V is 1, except that the
  three copies take turns to send 2. With `$` by `id`, `$[].by.*` is `agreed_for_key` and lists 66
  items. Without the identity, it's noise. A name in several lists of one request counts only once.
- **"Always agreed" is also said where the old copies were never compared.** Items are
  `{"id": N, "at": A}`, with `$` by `id`, and A is 1, 2 and 3. Every reply to 100 requests has item 1.
  Twice, the first old copy and the new version also have item 2. `$[].at` is `agreed_for_key` with
  score 0, even if it's muted.
- **Random ads are suspects.** One ad a reply, drawn from 3,000 ids by all three copies alike, makes
  `$[]` (presence) a suspect in 1,000 requests, with `$` by `id`.

Real changes that passed. Each of these gave no suspects, as README.md warns:
- Seconds became milliseconds in all of 1,000 requests.
- One of two Set-Cookie headers changed in 8 of 100 requests, while the other varied.
- A value changed under 8 keys that were each seen once, and the old copies differed under one other.
- A price changed in all of 100 requests, in a shuffled list whose `id` is a row number.
- Prices changed in 8 of 100 requests, and in one other the old copies' lists shared no id.
- A `null` was appended in all of 100 requests, to a list whose length varies.
- Every price became negative, in named items that no two replies share.
- One of three made-up keys was lost in all of 100 requests, beside a field that comes and goes.
- An HTML page with a timestamp changed its text in all of 100 requests.

## 2027-01-08, at bd9c68e
A second look, mostly at how items are paired without an identity. Through a caller that isn't
committed, I found nothing wrong with these:
- 30,000 random triples of shuffled lists, with each of the six trusted id fields and noisy ids
  further in. No item was paired with one of another id.
- 1,100,000 requests with made-up keys, saved as 1.2 GB and loaded again, and a summary merged with
  itself.
- Chance alarms: 1 of 5,000 equally noisy paths was a suspect in 300 requests.
- 1,000 vectors of 1,536 numbers, a thread 100 replies deep, 50 MB strings and 500 identities. The
  slowest, the vectors, took 6 s.

Below, the threshold is the default, and no identity is given unless one is named.

### Bugs
1. **In a long list, one noisy field makes the steady fields and the order look noisy, and real changes
   pass.**
   - Input: draw 3,000 rows once, each with 20 fields, `q0` to `q19`, that hold a random number from 1
     to 5. Every reply to 10 requests is those rows in the same order, each with an `ms` that's drawn
     afresh from 1 to 50. The new version always sends 99 for the first row's `q0`.
   - Right answer: `$[].q0` (value) is `always_agreed`, as it is with 500, 1,000 or 2,000 rows. The old
     copies' rows match in position and in all but `ms`, and SPEC.md never lets such a difference be
     noise. README.md allows for a wrong guess, but nothing here points to another pairing.
   - It printed `0 suspects in 10 requests`, with each of three seeds. All 20 steady fields are listed as
     noise, as in `$[].q0 (value): seen 10, old differed 10, new differed 10`.
   - If the new version reverses the whole list instead, there are no suspects either. `$` (order) has
     `old differed 10`, though the old copies never changed the order.
2. **An item's own `_id` doesn't decide if it's an object, as MongoDB writes it.**
   - Input: in each of 100 requests, the first old copy sends
     `[{"_id": {"$oid": "a"}, "cents": 100, "worker": {"name": "w1"}},
     {"_id": {"$oid": "b"}, "cents": 200, "worker": {"name": "w2"}}]`. The second swaps the two workers.
     The new version answers as the first does, but with 99 for 100.
   - Right answer: `$[].cents` (value) is `always_agreed` with score 10, as it is with `"_id": "a"` or
     with `$` by `_id.$oid`. README.md says that an item's own unique `_id` decides, and NOTES.md that
     items whose own ids differ aren't made the same item by an id further in. Only an identity's names
     are limited to strings and numbers.
   - It printed `0 suspects in 100 requests`. `$[].cents` and `$[]._id.$oid` are noise, each with
     `old differed 100`. An `_id` that is a list, such as `["a"]`, was outvoted too.

### For the owner to decide
- **Two noisy fields can hide a change in a short list that's never shuffled.** Each reply to 1,000
  requests is three items `{"host": H, "cpu": C, "mem": M}`, with H as `a`, `b` and `c`, and C and M
  random from 0 to 9. The new version sends `x` for `a` in 8 requests. Two of three seeds gave no
  suspects, since the old copies were counted as differing on `host`. The third found it, but also made
  the order a suspect. README.md says that a guess can be wrong, but its examples are far rarer than this.
- **A printed sample can show the same text on both sides.** A change from `"\u200e5"` to `"\u200f5"`,
  which differ in a direction mark, is a suspect, but both marks print as U+FFFD.
- **With nested keys, a summary grows with their pairs.** README.md says that it grows with the number
  of keys, and not of requests. With replies `{"uN": {"pM": 1}}` over 1,000 users and 1,000 products,
  it's saved as 0.7 MB after 10,000 requests, and 6.2 MB after 100,000.
