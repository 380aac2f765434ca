import ./tally { alone_in }

fn of_replies(first_old: Str, second_old: Str, new: Str) -> Evidence {
  of_triple(Triple { request: "r", first_old, second_old, new })
}

test "a request counts once, however many items differ" {
  found = of_replies(`{"a": [1, 2, 3]}`, `{"a": [1, 2, 3]}`, `{"a": [4, 5, 6]}`)
  expect found.seen.map((at, seen) => (at, seen.requests, seen.as_object))
    == [("$", 1, 1), ("$.a", 1, 0), ("$.a[]", 1, 0)]
  expect found.tallies.size == 1
  tally = found.tallies[Site { path: "$.a[]", aspect: :value }]
  expect tally.counts() == Counts { new_differed: 1, new_stood_out: 1 }
  expect tally.samples() == [
    Sample {
      request: "r",
      path: "$.a[]",
      old_value: "1",
      new_value: "4",
      old_copies_agreed: true,
      new_stood_out: true,
    },
  ]
}

test "a path that one old copy lacks is compared with the other" {
  found = of_replies(`{}`, `{"a": {"b": 1}}`, `{"a": {"b": 2}}`)
  tally = found.tallies[Site { path: "$.a.b", aspect: :value }]
  expect tally.counts() == Counts { new_differed: 1 }
  expect tally.samples()[0].old_value == "1"
}

// Which copies were alone blank, and which alone filled.
fn alone(at: Str, first_old: Str, second_old: Str, new: Str) -> Text {
  tally = of_replies(first_old, second_old, new).tallies[Site { path: at, aspect: :value }]
  Direction.all.map(each => "{tally.outliers(alone_in(each))?.by_copy() else [0, 0, 0]}").join(" ")
}

test alone {
  "$", "1", "2", "0"        => "[0, 0, 1] [0, 0, 0]"
  "$", "1", "0", "1"        => "[0, 1, 0] [0, 0, 0]"
  "$", "1", "0", "0"        => "[0, 0, 0] [1, 0, 0]"
  "$", "1", "2", "3"        => "[0, 0, 0] [0, 0, 0]"
  "$", "1", "null", "0"     => "[0, 0, 0] [0, 0, 0]"
  "$[]", "[1]", "[]", "[0]" => "[0, 0, 0] [0, 0, 0]"
}

test "in a list, every copy can be alone in both directions at once" {
  replies = [1, 2, 3].map(zeroed => {
    "[{[1, 2, 3].map(id => "\{\"id\": {id}, \"n\": {Int(id != zeroed)}}").join(",")}]"
  })

  expect alone("$[].n", replies[0], replies[1], replies[2]) == "[1, 1, 1] [1, 1, 1]"
}
