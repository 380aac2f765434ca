test "one request is counted by which replies disagree" {
  expect Counts.of_request(0, 0, 0) == Counts {}
  expect Counts.of_request(0, 1, 1) == Counts { new_differed: 1, new_stood_out: 1 }
  expect Counts.of_request(1, 1, 0) == Counts { old_differed: 1, first_old_stood_out: 1 }
  expect Counts.of_request(1, 0, 1) == Counts { old_differed: 1, second_old_stood_out: 1 }
  expect Counts.of_request(1, 1, 1) == Counts { old_differed: 1, new_differed: 1 }
  expect Counts.of_request(0, 1, 0) == Counts { new_differed: 1 }
}

test "the new version stands out if it is further off than the old copies are" {
  expect Counts.of_request(2, 9, 8) == Counts { old_differed: 1, new_differed: 1, new_stood_out: 1 }
}

test "a caller can add up findings' counts" {
  more = Counts {
    old_differed: 5,
    new_differed: 4,
    first_old_stood_out: 1,
    second_old_stood_out: 2,
    new_stood_out: 3,
  }

  var total = Counts { new_differed: 1, new_stood_out: 1 }
  total.add(more)
  expect total == Counts { ..more, new_differed: 5, new_stood_out: 4 }
}

type Request = a | b | c | d | e

test "samples are the best of the best requests, in any order" (
  drawn: List<(Request, Bool, Bool)>,
) {
  samples = drawn.map(((request, old_copies_agreed, new_stood_out)) => {
    Sample {
      request: request.name,
      path: "$",
      old_value: "1",
      new_value: "2",
      old_copies_agreed,
      new_stood_out,
    }
  })

  var tally = Tally {}
  for sample in samples {
    tally.add(Tally { stood_out: Outliers { samples: [sample] } })
  }

  ranked = samples.sorted_by(sample => {
    (not sample.old_copies_agreed, not sample.new_stood_out, sample.request[..])
  })

  var expected = List<Sample>()
  for sample in ranked {
    if not expected.any(kept => kept.request == sample.request) { expected.push(sample) }
  }

  expect tally.samples() == expected.first_items(3)
}
