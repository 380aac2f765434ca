// A field that varies by itself can still be one that the new version forgot, or always fills in.

import ./helpers { summarize, suspects }

test "a field that the old copies often send, and the new version never does, is a suspect" {
  summary = summarize(10_000, 1, (_, server, edit rng) => {
    if server is not :new and rng.chance(0.4) { "<'promo': 'x'>" } else { "<>" }
  })

  expect suspects(summary) == ["$.promo presence one_sided"]
}

test "a timestamp that is now always zero is a suspect" {
  summary = summarize(1000, 1, (_, server, edit rng) => {
    "<'at': {if server is :new { 0 } else { rng.next() }}>"
  })

  expect suspects(summary) == ["$.at value one_sided"]
}
