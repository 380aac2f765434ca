import ./comparing { Triple }
import ./tally { Counts }

test "merging adds up the counts" {
  var total = Evidence {}
  for (second_old, new) in [("2", "2"), ("1", "2"), ("1", "1")] {
    total.merge(comparing.of_triple(Triple { request: "r", first_old: "1", second_old, new }))
  }

  expect total.requests == 3 and total.seen["$"].requests == 3
  expect total.tallies[Site { path: "$", aspect: :value }].counts()
    == Counts { old_differed: 1, new_differed: 1, first_old_stood_out: 1, new_stood_out: 1 }
}
