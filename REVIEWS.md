# Reviews

## 2027-01-08, at 4d2ee10
I tried these through a caller that isn't committed, and found nothing wrong with them:
- 3,000 random batches with odd keys, routes and identities. Each was also shuffled, split, saved and
  merged, run with the old copies swapped, run with the new version copying an old one, and muted at
  random paths.
- Spellings of numbers and strings, half surrogate pairs, replies that aren't JSON or are too deep,
  and a saved summary cut at every byte.
- 200,000 shuffled records, with and without names, 500,000 tied items, 100,000 changing keys, a
  1,000 by 1,000 matrix and 1,000 levels. The slowest, the matrix, took 7 s.

I also tried the threshold's edge, tied scores and the limits that README.md names. Below, three values
are those of the first old copy, the second and the new version, and the threshold is the default.

### Bugs
1. **A collapsed path whose score is exactly the threshold can be called noise.**
   - Input: each of 20 requests has 5 keys of its own, from `u0` to `u99`, in all three replies. Each
     holds `{"at": A}`, where A is 101, 102 and 103. In 9 requests, the new version sends 0 under all 5.
   - Right answer: `$.*.at` (value) is `one_sided`. Its score is 45 / √45 / √5 = 3, and README.md makes
     it a suspect "if that score reaches the threshold". With 4 or 6 keys a request, it is one.
   - It printed `0 suspects in 20 requests`. Of 1 to 100 keys a request, 13 sizes do so, including 7
     and 20.
   - `beyond_noise` is missed too. Let each of the 20 replies be a list of 5 items `{"id": N, "c": C}`,
     with ids of that request's own and `$` by `id`. C is 1, 1 and 2 in 9 requests, and 1, 2 and 3 in
     the rest. `$[].c` should be a suspect with score 3, as it is with 4 or 6 items, but it's noise.
2. **Equal scores can be ranked in the wrong order.**
   - Input: one request, with `$.items` by `id`. Each reply is
     `{"z": X, "items": [{"id": 1, "c": X}, {"id": 2, "c": X}]}`, where X is 1, 1 and 2.
   - Right answer: both paths score 1, and NOTES.md ranks equal scores by how often the new version
     differed. So `$.items[].c`, with 2, comes before `$.z`, with 1.
   - It put `$.z` first. Both print as `score 1.0`, and the other's `score` is 0.9999999999999999.

### For the owner to decide
These follow the written rules, but could hurt a user.

Muting:
- **One error from an old copy lets muting hide a dropped field.** Take the muting ticket's case 1, but
  let the new version send `{}` in all 100 requests, and the second old copy `{"error": "busy"}` in one.
  With `$.took_ms` muted, there are no suspects. The ticket asks for that, but the open question in
  NOTES.md says that a dropped field "is still reported".
- **One rare item can undo muting.** Take that ticket's case 5, but let `id` be 2 in the last two
  requests. With `$[].ms` muted, it's still `beyond_noise` with score 8, and the report doesn't say why
  it wasn't muted. The same happened in 1,000 random requests over 200 ids. Declaring `$[]`
  interchangeable mutes it, but then no name is judged by itself on any other field either.
- **A steady time can't be muted.** If `took_ms` is always 20, 20 and 5, it stays a suspect. This and
  the last case depart from the ticket, as the open question in NOTES.md says.

False alarms:
- **A key that only one request had is given a history if two named items hold it.** In request N of
  100, the reply is `[{"id": 1, "by": {"uN": V}}, {"id": 2, "by": {"uN": V}}]`. V is 1, except that the
  three copies take turns to send 2. With `$` by `id`, `$[].by.*` is `agreed_for_key` and lists 66
  items. Without the identity, it's noise. A name in several lists of one request counts only once.
- **"Always agreed" is also said where the old copies were never compared.** Items are
  `{"id": N, "at": A}`, with `$` by `id`, and A is 1, 2 and 3. Every reply to 100 requests has item 1.
  Twice, the first old copy and the new version also have item 2. `$[].at` is `agreed_for_key` with
  score 0, even if it's muted.
- **Random ads are suspects.** One ad a reply, drawn from 3,000 ids by all three copies alike, makes
  `$[]` (presence) a suspect in 1,000 requests, with `$` by `id`.

Real changes that passed. Each of these gave no suspects, as README.md warns:
- Seconds became milliseconds in all of 1,000 requests.
- One of two Set-Cookie headers changed in 8 of 100 requests, while the other varied.
- A value changed under 8 keys that were each seen once, and the old copies differed under one other.
- A price changed in all of 100 requests, in a shuffled list whose `id` is a row number.
- Prices changed in 8 of 100 requests, and in one other the old copies' lists shared no id.
- A `null` was appended in all of 100 requests, to a list whose length varies.
- Every price became negative, in named items that no two replies share.
- One of three made-up keys was lost in all of 100 requests, beside a field that comes and goes.
- An HTML page with a timestamp changed its text in all of 100 requests.
