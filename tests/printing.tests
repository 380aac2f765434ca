import shadow { Summary, Triple }
import ./helpers { by_id, summarize }

test "a report prints its suspects, and then the noise" {
  summary = summarize(20, (request, server) => {
    is_stale = if server is :new { request >= 4 } else { server is :first_old and request == 0 }
    "<'at': {Int(server)}, 'stale': {is_stale}, 'u{request}': {server is :new and request == 3}>"
  })

  expect "{summary.report()}" == """
    2 suspects in 20 requests

    1. $.stale (value): new stood out 16 times, against 1 (score 3.6)
       seen 20, old differed 1, new differed 16
       r004: false -> true
       r005: false -> true
       r006: false -> true

    2. $.* (value): the old copies always agreed (score 1.0)
       seen 20, old differed 0, new differed 1
       r003 at $.u3: false -> true

    Noise
       $.at (value): seen 20, old differed 20, new differed 20

    """
}

test "a request can't forge a line of the report" {
  var summary = Summary.new()
  summary.add(Triple { request: "a\nNoise\u{1b}[2J", first_old: "1", second_old: "1", new: "2" })
  expect "{summary.report()}".ends_with("   a�Noise�[2J: 1 -> 2\n")
}

test "a sample of two long pages shows how they differ" {
  page = "<!DOCTYPE html><html><head><title>Shop</title></head><body><p>Your total: "
  var summary = Summary.new()
  summary.add(Triple {
    request: "a",
    first_old: page + "350",
    second_old: page + "350",
    new: page + "349",
  })

  printed = "{summary.report()}"
  expect printed.ends_with(`a: not JSON: "…our total: 350" -> not JSON: "…our total: 349"` + "\n")
}

test "a sample of a change in order tells the two items apart" {
  summary = summarize(1, (_, server) => {
    ids = if server is :new { [2, 1] } else { [1, 2] }
    "[{ids.map(id => "<'avatar': '{"x".repeat(60)}', 'id': {id}>").join(",")}]"
  })

  expect summary.report().suspects[0].samples[0].old_value
    == `…xxxxx","id":1} before …xxxxx","id":2}`
}

test "a suspect prints its first five items, and how many more there are" {
  summary = summarize(2, (request, server) => {
    items = [8, 9, 10, 11, 12, 13, 14].map(id => {
      "<'id': {id}, 'ok': {server is not :new or (request == 1 and id != 9)}>"
    })

    "[{items.join(",")}]"
  }, by_id)

  expect summary.report().suspects[0].items.size == 7
  expect "{summary.report()}" == """
    1 suspect in 2 requests

    1. $[].ok (value): the old copies always agreed (score 1.4)
       seen 14, old differed 0, new differed 8
       r000 at $[=10].ok: true -> false
       r001 at $[=9].ok: true -> false
       $[=9].ok: new differed 2
       $[=10].ok: new differed 1
       $[=11].ok: new differed 1
       $[=12].ok: new differed 1
       $[=13].ok: new differed 1
       and 2 more items

    """
}

test "every suspect is listed and printed, however many there are" {
  summary = summarize(1, (_, server) => {
    "<{List.filled_by(1500, at => "'field{at}': {server is :new}").join(",")}>"
  })

  report = summary.report()
  expect report.suspects.size == 1500 and "{report}".count("the old copies always agreed") == 1500
}
