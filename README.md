# shadow

Before you replace a service, send the same requests to two old copies and one new one, and give
this package the three JSON replies. It learns from the old copies which paths naturally vary, and
reports only the differences that the new version adds.

Add it with `stet add DIR team/shadow`, where DIR is this folder.

```stet
import team/shadow { Summary, Triple }

fn main() {
  var summary = Summary.new()
  summary.add(Triple {
    request: "GET /carts/7",
    route: "GET /carts/:id",
    first_old: `{"at": 101, "tags": ["a", "b"], "cents": 350}`,
    second_old: `{"at": 102, "tags": ["b", "a"], "cents": 350}`,
    new: `{"at": 103, "tags": ["a", "b"], "cents": 349}`,
  })

  Console.print("{summary.report()}")
}
```
```text
1 suspect in 1 request

1. GET /carts/:id $.cents (value): the old copies always agreed (score 1.0)
   seen 1, old differed 0, new differed 1
   GET /carts/7: 350 -> 349

Noise
   GET /carts/:id $.at (value): seen 1, old differed 1, new differed 1
   GET /carts/:id $.tags (order): seen 1, old differed 1, new differed 0
```

demo/main.stet is a longer example, with shuffled lists, changing keys and merged batches.

| Call | What it does |
|-|-|
| `summary.add(triple)` | Counts one request. It fails only for a reply that is over 1,000 levels deep, or 1 GiB or more |
| `summary.merge(other)` | Adds another batch |
| `summary.to_json()`, `Summary.from_json(text)` | Save and load a summary |
| `summary.report(options)` | Returns ranked `suspects` and the `noise`, which you can print or read as data |

Give each endpoint its own `route`, or one's noise will count as another's. To compare a status or
headers too, wrap each reply, as in `{"status": 200, "body": …}`. Samples quote requests and replies,
so treat a summary as you would the traffic.

Pass replies uncompressed and in UTF-8. Anything that isn't JSON is compared whole, so one timestamp
in it makes all of it noise.

## Reading a report
Each path is judged separately for its `value`, `json_type`, `presence`, `length` and `order`, and
among changing keys for its `key_count`. So a noisy timestamp is still reported if it becomes null.

| Verdict | Meaning |
|-|-|
| `always_agreed` | The old copies never disagreed here, and the new version did. Once is enough |
| `beyond_noise` | The old copies vary here, but the new version is the odd one out too often |
| `agreed_for_key` | The old copies vary on this collapsed path, but never did under the key where the new version differs |
| `beyond_noise_for_key` | The collapsed path as a whole looks like noise, but under one key the new version is the odd one out too often |
| `noise` | Anything else that varies. It isn't a suspect |

Suspects are ranked by score. If the new version was the odd one out in n requests, and the noisier
old copy in m, that's (n − m) / √(n + m), and less where many collapsed keys move together. A noisy
path becomes a suspect at a score of 3, or at `Options.threshold`. If one key of a collapsed path is
a suspect by itself and scores higher, the path takes its score, though the samples may be of others.

| In a path | Means |
|-|-|
| `$.items[]` | Any item. Items are paired by what they hold, whatever their order |
| `$.items[?]` | Items that only one reply has, compared with each other |
| `$.users.*` | Any changing key. Counts here take a request once for each key |
| `$.users.?` | Among changing keys, any keys that only one reply has, compared with each other |

## Which keys are collapsed
A key can only be collapsed if at most half of the objects at its path had it. The items of a list
count as one object for each request, which has all of their keys. Then:
- Keys with a digit in them are collapsed once there are 4.
- Other keys are collapsed once there are 16, and five times as many as the average object holds.
- Other keys that were seen just once are also collapsed if 8 such were each in only one old copy.

A key that the first or last rule collapses, and that was seen just once, has no history. It's judged
with the other keys in its place. Any other key is also judged by itself, even above or below a key
with no history. If that gives false alarms and you know that the keys are alike, report with
`Options { interchangeable: ["$.users.*"] }`, writing the path as the report does.

A summary remembers each different key, so its size grows with their number, but not with the number
of requests. One core compares about 10,000 triples a second, if each reply is a shuffled list of 20
small records.

## What's proved
These hold for every call that returns. The claims are in shadow.stet and proved.stet, and
src/rules.stet says what they mean by a path.

- **Merging.** Two batches that are summarized apart and merged have the same counts as one combined
  batch. A triple that's refused changes nothing.
- **Contents are checked in any order.** If the new reply differs from an old one by more than the
  order of its lists, `add` counts a difference in value, type, presence or length. Each item of the
  shorter of two lists gets a partner of its own. This starts from the replies as they were read,
  and doesn't say on which path the difference is counted, or whether against the new version or the
  old.
- **Only like noise excuses a difference.** Once one is counted against the new version, `report`
  lists it, under its path or that path with some keys collapsed. Whatever the threshold, it's a
  suspect unless the old copies disagreed in the same aspect, on a path of the same finding. That
  path has to be its own, apart from keys that were seen just once there or were declared
  interchangeable.
- **Counted agreement is never dismissed.** So a counted difference is a suspect if the old copies
  were never counted as disagreeing there, and each key on its path was seen there more than once
  and isn't declared interchangeable. Nor is any finding noise if its counts show that only the new
  version differed.
- **No suspect without a difference.** If the counts show that the new version never differed and
  never stood out, there are no suspects.

The proofs that a difference is listed leave out `.?` and `key_count`. They don't say which keys are
collapsed, or that a `*` is never used where it needn't be.

No proof says that the old copies really disagreed where they were counted as disagreeing. If list
items are paired wrongly, a real change can pass as noise. The questions in NOTES.md have the cases
that we know of.

## What's only tested
- Reading a reply: two are read alike only if they have the same value.
- That a difference is counted on the right path and against the right copy, that a change in order
  alone is found, and that a shuffle counts as nothing else. Counts and verdicts are compared with a
  plain model, for optional fields, lists of numbers and lists of records with ids.
- Which keys are collapsed, and when `key_count` is shown. These are compared with a second model,
  for objects nested two deep. So is the history of a key that comes back under different parents,
  each of which was seen just once. `.?` has examples only.
- A new version that copies an old one is never counted as differing, so it's never a suspect.
- Merged batches have the same samples and report as one batch. A saved summary reads back, and some
  impossible ones are refused.
- Scores, ranks, the two `beyond_noise` verdicts, samples and the printed report. That includes that
  a record's fields don't lower each other's scores under a collapsed key.
- Which items are paired. An item's own unique `id`, `_id`, `uuid`, `key`, `name` or `sku` decides,
  if one list has all of the other's and no two such fields conflict. Anything else is a best guess.
  A wrong guess can make a steady field or order look noisy, or put a change under `[?]`. Items are
  known by a 64-bit hash, so two that were made to collide can be paired wrongly too, though they're
  never taken as equal.

## What's checked at run time
Indexes and sums, that no item is paired twice, and that the report has a place for every path that
was counted. If one of these failed, the call would panic, and not give a wrong answer.
