# shadow

This package tells you what a new version of a service changes in its JSON replies, even if those
replies are full of timestamps, shuffled lists and made-up ids.

Before you replace the service, send the same requests to two copies of the old version and one of the
new, and give this package the three replies to each. Where the two old copies disagree, it learns that
the replies vary by themselves, and calls that **noise**. A difference that the new version adds is a
**suspect**, and the report ranks those.

## A first run
Make a program and add the package to it, where DIR is this folder.

```sh
stet new compare tool empty
cd compare
stet add DIR team/shadow
```

Put this in src/main.stet, and `stet run` prints the report below it.

```stet
import team/shadow { Summary, Triple }

fn main() {
  var summary = Summary.new()
  summary.add(Triple {
    request: "GET /carts/7",
    route: "GET /carts/:id",
    first_old: `{"at": 101, "tags": ["a", "b"], "cents": 350}`,
    second_old: `{"at": 102, "tags": ["b", "a"], "cents": 350}`,
    new: `{"at": 103, "tags": ["a", "b"], "cents": 349}`,
  })

  Console.print("{summary.report()}")
}
```
```text
1 suspect in 1 request

1. GET /carts/:id $.cents (value): the old copies always agreed (score 1.0)
   seen 1, old differed 0, new differed 1
   GET /carts/7: 350 -> 349

Noise
   GET /carts/:id $.at (value): seen 1, old differed 1, new differed 1
   GET /carts/:id $.tags (order): seen 1, old differed 1, new differed 0
```

The timestamp and the order of the tags are noise, since the old copies disagreed on them. They agreed
on the price, so its change is a suspect. demo/main.stet is a longer example, which you can run here
with `stet run demo/main.stet`.

With real traffic, call `add` once for each request, and keep these in mind:
- Give each endpoint its own `route`, or one's noise will count as another's.
- To compare a status or headers too, wrap each reply, as in `{"status": 200, "body": …}`.
- Pass replies uncompressed and in UTF-8. Anything that isn't JSON is compared whole, so one timestamp
  in it makes all of it noise.
- A summary quotes some requests and replies, so treat it as you would the traffic.

| Call | What it does |
|-|-|
| `summary.add(triple)` | Counts one request. It fails only for a reply that is over 1,000 levels deep, or 1 GiB or more |
| `summary.report(options)` | Returns the `suspects`, the `noise` and what's `unused`, which you can print or read as data |
| `summary.merge(other)` | Adds another batch of requests, as if each had been added here |
| `summary.to_json()`, `Summary.from_json(text)` | Save and load a summary, even one that an earlier release saved |

## Reading a report
Each entry in a report is a **finding**. It's about one **path**, such as `$.cents`, and one **aspect**
of that path: its `value`, `json_type`, `presence`, `length` or `order`, or among changing keys its
`key_count`. Aspects are judged separately, so a noisy timestamp is still reported if it becomes null.

### Paths
One path can stand for many places in the replies.
- Keys that keep changing, such as user ids, are **collapsed** into one path, as in `$.users.*`.
- All of a list's items share one path, as in `$.items[]`. If you give an **identity**, which says what
  field tells the items apart, then the value in that field is an item's **name**.
- A collapsed key or a name that keeps coming back has a **history**. It's judged by itself as well as
  with the others, so their noise can't excuse a change under it. You can turn that off, by
  declaring the keys or names at a path **interchangeable**.

Later sections give the exact rules for each of these.

| In a path | Means |
|-|-|
| `$.items[]` | Any item. Items are paired by name, or else by a guess from what they hold, whatever their order |
| `$.items[=7]`, `$.items[="a"]` | The items with that name, where a finding quotes or lists them |
| `$.items[?]` | Items that only one reply has, compared with each other |
| `$.users.*` | Any collapsed key |
| `$.users.?` | Among collapsed keys, any keys that only one reply has, compared with each other |

### Counts and scores
"Seen" counts the requests that had the path, and "old differed" those in which the old copies
disagreed on it. "New differed" counts those in which the new version matched neither old copy, or
differed from the only one that had the path. A request counts once for each collapsed key or name.

In a request, a reply is the **odd one out** on a path, or *stands out*, if it's further from both
others than they are from each other. So of the values 1, 1 and 2, the last is the odd one out, and of
1, 2 and 3, none is. That goes by the number of values that differ, or by length, and not by how far
apart two numbers are.

If the new version was the odd one out in n requests, and the noisier old copy in m, the finding's
**score** is (n − m) / √(n + m). It's less where many collapsed keys or names move together. If one of
those is a suspect by itself and scores higher, the path takes its score, though the samples may be of
others.

Suspects are ranked by score. A noisy path becomes a suspect at a score of 3, or at
`Options.threshold`. A score that equals the threshold by the formula reaches it, and scores that are
equal by it tie.

### Verdicts
| Verdict | Meaning |
|-|-|
| `always_agreed` | The old copies never disagreed here, and the new version did. Once is enough |
| `beyond_noise` | The old copies vary here, but the new version is the odd one out too often |
| `agreed_for_key` | The old copies vary on this path, but never did under the collapsed key or name where the new version differs |
| `beyond_noise_for_key` | The path as a whole looks like noise, but under one collapsed key or name the new version is the odd one out too often |
| `one_sided` | The path would be noise, but the new version is too often the only one with a blank there, such as 0 or null, or the only one without |
| `noise` | Anything else that varies, and what you muted. It isn't a suspect |

### Samples
A finding has up to three samples, from different requests. In a `beyond_noise` finding, those under a
key or name with a history, where the old copies always agreed, come first. Then come those in which
the old copies agreed (`old_copies_agreed`), and then those in which the new version was the odd one
out (`new_stood_out`). Ties go by the request's text.

### What's unused
The report ends with what you gave that had no effect, and so is probably mistyped. That's each
identity that named no item in any request, and each path in the options that matched no path that
was compared. Each has a `path`, and an identity has a `field` too.

## Muting a path that's known to vary
If the new version is faster, `$.took_ms` can top every report. Mute it, and leave the threshold as it
is for the other paths.

```stet
import team/shadow { Options, Summary, Triple }

fn main() {
  var summary = Summary.new()
  for request in 0..100 {
    summary.add(Triple {
      request: "r{request}",
      first_old: `{"took_ms": 20}`,
      second_old: if request < 10 { `{"took_ms": 21}` } else { `{"took_ms": 20}` },
      new: if request < 10 { `{"took_ms": 20}` } else { `{"took_ms": 5}` },
    })
  }

  Console.print("{summary.report(Options { muted: ["$.took_ms", "$.tok_ms"] })}")
}
```
```text
0 suspects in 100 requests

Noise
   $.took_ms (value): seen 100, old differed 10, new differed 90 (muted)

Unused
   $.tok_ms
```

Write a muted path as a finding's is, with any route, as in `GET /carts/:id $.items[].ms`. Its `*` and
`[]` match only the same in a finding's path. Muting belongs to one report, and isn't saved.

- **What's covered.** A muted path covers itself and all below it, by whole steps. `$.timing` covers
  `$.timing.db_ms` and `$.timing[]`, but not `$.timing_ms`.
- **What changes.** A covered suspect goes with the noise, with the verdict `noise` and `is_muted`
  set. It keeps its score, counts and samples, and has no `items` or `one_sided`. What was noise anyway
  isn't marked.
- **What can't be muted.** A difference where the old copies always agreed stays a suspect. So if
  they always send a number for `took_ms`, you're still told when it goes missing or becomes null.
  Such a difference under a single key or name with a history keeps its whole finding a suspect,
  with its verdict and all of its items, unless you declare the keys or names interchangeable.

## Saying what identifies items
Without help, a list's items are paired by a guess and are judged together, so a noisy Date header
hides a changed Cache-Control. To tell them apart, give identities with each triple.

```stet
import team/shadow { Identity, Summary, Triple }

fn reply(date: Str, cache_control: Str) -> Text {
  `{"headers": [{"name": "Date", "value": "` + date + `"},`
    + `{"name": "Cache-Control", "value": "` + cache_control + `"}]}`
}

fn main() {
  identities = [Identity.new("$.headers", "name"), Identity.new("$.rows", "product.id")]
  var summary = Summary.new()
  for request in ["r1", "r2"] {
    summary.add(Triple {
      request,
      first_old: reply("1", "private"),
      second_old: reply("2", "private"),
      new: reply("3", "public"),
      identities,
    })
  }

  Console.print("{summary.report()}")
}
```
```text
1 suspect in 2 requests

1. $.headers[].value (value): the old copies always agreed under these keys (score 1.4)
   seen 4, old differed 2, new differed 4
   r1 at $.headers[="Cache-Control"].value: "private" -> "public"
   r2 at $.headers[="Cache-Control"].value: "private" -> "public"
   $.headers[="Cache-Control"].value: new differed 2

Unused
   $.rows by product.id
```

An identity has a list's path, without the route, and a field of its items, which may be nested. Write
keys as the report does. In the path, `[]` is any item and `.*` is any key, as in
`$.shops.*.orders[].lines`. If several identities match a list, the first decides.
`Identity.new` fails with a `BadIdentity`, which quotes it, unless it's well formed.

- **Pairing.** An item's name is the string or number in that field, compared by value. Anything
  else leaves it nameless. Items with the same name are paired. The guess pairs the items of a
  repeated name among themselves, and the nameless ones too. What's left over goes under `[?]`.
- **Presence.** If two lists have different numbers of items with a name, that's a difference in
  `presence` on the items' path, such as `$.headers[]`.
- **Listed items.** A suspect's `items` has the `path` and `new_differed` of each named item that's a
  suspect by itself, even if only as `one_sided`, highest count first and then by path. The print has
  the first five, and how many more there are.

## Which keys are collapsed
A key can only be collapsed if at most half of the objects at its path had it. The items of a list
count as one object for each request, which has all of their keys, but each name counts apart. Among
such keys, one with no digit in it is called a **word**.
- Keys with a digit are collapsed once there are 4.
- Words are collapsed once there are 16, and five times as many as the average object holds.
- Words are taken to be **made up** if 8 were each seen just once, and in only one old copy. Those that
  were seen just once are then collapsed too.

## What has a history
A name that was seen in more than one request has a history, and so does a collapsed key that was seen
more than once. It's judged by itself too, on its own path and all below it, even above or below one
that has no history. A collapsed word that isn't made up has a history however seldom it was seen.

The rest are only judged with the others in their place:
- Nameless items have no history, and nor do items that were counted without an identity.
- A name, a made-up word or a collapsed key with a digit has none if it was seen just once.
- What one of those holds has none either, if the old copies never both had it in one
  request, since they were never compared on that. Its own presence keeps its history.
- Keys and names that you declare interchangeable have none. If histories give false alarms and you
  know that the keys or items are alike, report with
  `Options { interchangeable: ["$.users.*", "$.ads[]"] }`, writing each path as the report does, with
  any route. All of those keys are then collapsed, and those items are still paired by name.

## Fields that are never filled in
A new version that always sends 0 for a timestamp is no odder than two old copies that vary. So
blanks are counted too, and each aspect below has its own.

| Aspect | Its blank |
|-|-|
| `presence` | A missing key, or no item with a name |
| `json_type` | `null` |
| `value` | Zero, `""` or `false` |
| `length` | `[]` |

In a request, a copy is **alone blank** on a path and aspect if it differs there from each of the
other two by having a blank where that one doesn't. It's **alone filled** if each of them has a blank
where it doesn't. One item of a list is enough.

Each direction is scored by the same formula, where n counts the requests in which the new version was
alone in that direction, and m is the larger of the old copies' counts. The higher score is taken, and
blank on a tie. Here too, keys or names that move together count for less, and one with a history is
also judged by itself.

If that score reaches the threshold, a finding that would have been noise is `one_sided`, with that
score. Its field `one_sided` has the `direction`, `new_alone` (n) and `old_alone` (m), and its samples
show the blank. If one key or name scored highest, these are all that one's.

```text
1. $.at (value): new was alone blank 9 times, against 0 (score 3.0)
   seen 100, old differed 100, new differed 100
   r091: 101 -> 0
   r092: 101 -> 0
   r093: 101 -> 0
```

## Limits
### Changes that can be missed
A real change can pass as noise in these cases:
- **A varying value turns into a wrong one that isn't a blank,** such as seconds into milliseconds.
- **Items with no name share one path.** Noise in any item's price is background for theirs. Items
  with the same name, such as Set-Cookie headers, are judged together too.
- **A key or name that was seen once is judged with the others in its place,** so their noise can
  excuse it. So is what a key or name holds, if the old copies never both had it.
- **Without an identity, the field that identifies items is a guess,** and a wrong one makes steady
  fields look noisy, as a wrong identity does. It's wrong for an `id` that is only a row number, for
  `order_id` beside a varying `worker.name`, and for a feed whose members vary and whose items have
  both a position and a cursor.
- **Without an identity, the guess can be wrong where noisy fields outnumber steady ones,** and in a
  long list that's reordered and has no telling field. A noisy field that's unique, such as a counter
  that starts one later, can pass for an id. Items then go under `[?]`, and their order isn't checked.
- **Without an identity, lists that share no id are still compared on `[]`.** One request in which the
  old copies return wholly different items can make every field noisy.
- **A longer list's extra items count only as length, unless they have names.** Where that varies, an
  appended `null` is noise.
- **Items under `[?]` are judged together, whatever their names.** Only their presence is judged by
  name.
- **Once an old copy has dropped a field,** even in one error reply, muting hides the new version's
  dropping it.
- **Fixed fields beside changing keys count in `.?` and `key_count`.** One that comes and goes can
  excuse a lost key, and two that take turns can excuse a changed value. They can also lower a
  collapsed path's score.

### False alarms
- **A key or name with a history can reach the threshold by chance,** among thousands, since it's
  judged by itself even if the old copies sometimes disagree on it. And a random ad that only the new
  version happens to send twice is a suspect. Declare such lists interchangeable.
- **A key that only one request had gets a history if two named items hold it,** since a key is counted
  for each of them. So with `[{"id": 1, "by": {"u7": 1}}, {"id": 2, "by": {"u7": 1}}]`, an identity and
  a new key in each request, plain noise under `by` can be `agreed_for_key`.
- **The old copies can be said to have always agreed where they were never compared.** That's so for
  `always_agreed` if one of them failed each request that had the path. It's so for `agreed_for_key`
  under a collapsed word that isn't made up, or where another key or name in the path has a history.

### Reports that can mislead
- **A sample's `old_copies_agreed` is also true if one old copy lacked the path's parent.** Such a
  sample may show only noise, and still come before one in which the new version was the odd one out.
- **An id that's a list includes its order.** Without an identity, if that order varies and the item
  has other differences too, the item can be compared under `[?]`.

### Size and speed
A summary remembers each different key and name, so its size grows with their number, but not with the
number of requests. With nested keys, it grows with the number of their combinations. One core compares
about 10,000 triples a second, if each reply is a shuffled list of 20 small records.

## What's proved
These hold for every call that returns. The claims are in shadow.stet, proved.stet and
src/report.stet, and src/promises.stet and src/rules.stet say what their words mean.

- **Merging keeps the counts.** Two batches that are summarized apart and merged hold the same counts
  as one combined batch, including those of blanks, of names and of each identity's use. A triple
  that's refused changes nothing.
- **Contents are checked in any order.** If the new reply differs from an old one by more than the
  order of its lists, `add` counts a difference in value, type, presence or length, whatever
  identities are given.
- **Only like noise excuses a difference.** The report lists each difference that was counted against
  the new version, perhaps under a collapsed path. Whatever the threshold and whatever is muted, it's
  a suspect unless the old copies were counted as disagreeing on that path, in the same aspect.
- **One key's noise doesn't excuse another's difference, nor one item's another's.** The exceptions
  are nameless items, and keys and names that were seen just once on that exact path or were declared
  interchangeable. So is what a key or name holds, but not its presence, if the old copies were never
  counted as both having it on that exact path. Those may be excused by the others in the same finding.
- **Counted agreement is never dismissed.** No finding is noise if its counts show that the new version
  differed and the old copies never did.
- **A new version that never differs has no suspects.** If it wasn't counted as differing on any
  path, there are none.
- **Only what you mute is marked as muted.** A marked finding is at or below a muted path. It's noise,
  with no `items` or `one_sided`.
- **Muting loses nothing.** The step that mutes and ranks findings lists each exactly once. It changes
  only suspects that a muted path covers, and those keep their scores, counts and samples. That the
  rest of `report` does nothing else when paths are muted is only tested.

The proofs leave these gaps:
- They start from the replies as they were read. They don't say that a difference is counted on the
  right path or against the right copy. If list items are paired wrongly, the old copies can be counted
  as disagreeing where they didn't, and a real change can pass as noise.
- They don't say which keys are collapsed, that a finding shows the right counts, or that what only
  varies naturally is called noise.
- The rules on what excuses a difference leave out `.?` and `key_count`.

## What's only tested
Many of these are compared with a model, which is a slow, plain reading of the rules.

- **Reading replies.** Two replies are read alike only if they have the same value.
- **Counting.** A difference is counted on the right path and against the right copy, a change in
  order alone is found, and a shuffle counts as nothing else, unless it turns one item's id into
  another's. A model checks the counts and verdicts for optional fields, lists of numbers and lists
  of records with ids. A new version that copies an old one is never counted as differing, so it's
  never a suspect.
- **Pairing by a guess.** An item's own unique `id`, `_id`, `uuid`, `key`, `name` or `sku` decides, if
  one list has all of the other's and no two such fields conflict. It may be an object or a list, which
  is compared whole. However long two lists are, items in the same position are paired, unless an
  identity, an id or a partner that's at least as alike says otherwise. Anything else is a best guess,
  and a wrong one can make a steady field or order look noisy, or put a change under `[?]`. Items are
  known by a 64-bit hash, so two that were made to collide can be paired wrongly too, though they're
  never taken as equal.
- **Identities.** Tests show which identities are refused, which lists they match, what an item's name
  is, and that items are paired and counted by name. A model checks the counts by name and the listed
  items, for one list with no repeated names. Verdicts, scores and samples are compared with those of
  the same records under collapsed keys, nested up to two deep.
- **Collapsing.** A model checks which keys are collapsed, and when `key_count` is shown, for objects
  nested two deep. `.?` has examples only.
- **History.** Tests show which keys and names both old copies had, and that having one under one
  parent gives it a history under the others. The model of collapsing checks the history of a key
  that comes back under different parents, each of which was seen just once. A name in several lists
  of one request isn't taken for one that came back, and such requests are told apart by a 64-bit
  hash.
- **Scores and samples.** Tests cover scores, ranks, the two `beyond_noise` verdicts, samples, what's
  unused and the printed report. A record's fields don't lower each other's scores under a collapsed
  key, and a score that equals the threshold reaches it. A model checks the choice of samples, for one
  list with names.
- **Blanks.** Tests show what counts as a blank, which copy was alone, and when a finding is
  `one_sided`. A model checks its direction, counts, score and samples, for a field at the top, in a
  list's items and under one collapsed key. Blanks change no other suspect, apart from the items that
  it lists.
- **Muting.** A covered suspect does get muted, and is ranked among the noise. Whole reports, with and
  without muting, are compared for replies of any shape.
- **Merging and saving.** Merged batches have the same samples and report as one batch. A saved summary
  reads back, and some impossible ones are refused.

## What's checked at run time
Each call checks its indexes and sums, that no item is paired twice, and that the report has a place
for every path that was counted. If one of these failed, the call would panic, and not give a wrong
answer.
