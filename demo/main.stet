// Shadows a made-up shop. Its replies are full of noise, and its new version has three faults.

import json { Json }
import random
import shadow { Summary, Triple }

data Item { sku: Text, cents: Int, lookup_ms: Int }
data Session { role: Text }

data Cart is Json {
  served_at: Int,
  cache_hit: Bool?,
  is_stale: Bool,
  items: List<Item>,
  sessions: Map<Text, Session>,
}

fn serve(cart: Int, is_new: Bool, edit rng: random.Rng) -> Text {
  var items = List.filled_by(2 + cart % 4, at => {
    Item { sku: "sku-{cart % 50 + at}", cents: 250 + 100 * at, lookup_ms: rng.below(30) }
  })

  if is_new and cart % 200 == 42 { items[1].cents -= 1 }
  rng.shuffle(edit items)

  role = if is_new and cart % 25 == 0 { "admin" } else { "shopper" }
  json.encode(Cart {
    served_at: 1_800_000_000_000 + cart * 1000 + rng.below(1000),
    cache_hit: if rng.chance(0.3) { true } else { none },
    is_stale: rng.chance(if is_new { 0.2 } else { 0.02 }),
    items,
    sessions: Map.of_pairs([(rng.next().hex(16), Session { role })]),
  })
}

fn shadow_batch(first_cart: Int, count: Int) -> Summary {
  var summary = Summary.new(), rng = random.new(first_cart)
  for cart in first_cart..first_cart + count {
    summary.add(Triple {
      request: "GET /carts/{cart}",
      first_old: serve(cart, false, edit rng),
      second_old: serve(cart, false, edit rng),
      new: serve(cart, true, edit rng),
    })
  }

  summary
}

fn main() {
  // The second batch might have been gathered on another machine.
  var summary = shadow_batch(0, 500)
  saved = shadow_batch(500, 500).to_json()
  summary.merge(Summary.from_json(saved))
  Console.print("{summary.report()}".trim_end())
}
