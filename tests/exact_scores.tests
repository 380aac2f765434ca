// Scores that are equal by the formula, to each other or to the threshold.

import shadow { Identity, Summary }
import ./helpers { summarize_by, suspects }

fn scores(summary: Summary) -> List<F64> { summary.report().suspects.map(each => each.score) }

test "collapsed keys that go blank reach the threshold exactly, however many a request has" {
  (keys, blanks) = (each(5, 7, 20), each(8, 9))
  summary = summarize_by([], 20, (request, server) => {
    at = if server is :new and request < blanks { 0 } else { 101 + Int(server) }
    "<{List.filled_by(keys, key => "'u{request * keys + key}': <'at': {at}>").join(",")}>"
  })

  if blanks == 8 {
    expect suspects(summary) == []
  } else {
    expect suspects(summary) == ["$.*.at value one_sided"] and scores(summary) == [3.0]
  }
}

test "so do named items that stand out" {
  summary = summarize_by([Identity.new("$", "id")], 20, (request, server) => {
    c = if request < 9 { [1, 1, 2][Int(server)] } else { Int(server) + 1 }
    "[{List.filled_by(5, at => "<'id': {request * 5 + at}, 'c': {c}>").join(",")}]"
  })

  expect suspects(summary) == ["$[].c value beyond_noise"] and scores(summary) == [3.0]
}

test "equal scores are ranked by how often the new version differed" {
  summary = summarize_by([Identity.new("$.items", "id")], 1, (_, server) => {
    x = 1 + Int(server is :new)
    "<'z': {x}, 'items': [<'id': 1, 'c': {x}>, <'id': 2, 'c': {x}>]>"
  })

  expect suspects(summary) == ["$.items[].c value always_agreed", "$.z value always_agreed"]
  expect scores(summary) == [1.0, 1.0]
}
