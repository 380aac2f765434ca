import json

test "spelling doesn't change a value" {
  expect parse(`{"a": 1.0, "b": "\u00e9"}`) == parse(`{"b":"é","a":1}`)
  expect parse("[-0, 1e2, 10000000000000000000]") == parse("[0, 100, 1e19]")
}

test "numbers aren't rounded, and aren't strings" {
  expect parse("9007199254740993") != parse("9007199254740992")
  expect parse("1e99999999999999999999999") != parse("1e99999999999999999999998")
  expect parse("1") != parse(`"1"`)
}

test "half a surrogate pair isn't mistaken for another character" {
  expect parse(`"\ud83d"`) != parse(each(`"\ud83e"`, `"\ufffd"`))
  expect parse(`"\ud83d"`) == parse(`"\uD83D"`)
}

test "half a surrogate pair isn't mistaken for the text of its escape" {
  expect parse(`"\ud83d"`) != parse(each(`"\"\\ud83d\""`, `"\ufffd\"\\ud83d\""`))
}

test "keys that differ only in half a surrogate pair are different keys" {
  expect parse(`{"\ud800": 1}`) != parse(each(`{"\ud801": 1}`, `{"\ufffd": 1}`))
  expect parse(`{"\ud800": 1, "\ud801": 2}`) != parse(`{"\ud800": 9, "\ud801": 2}`)
  expect parse(`{"\ud800": 1, "\ud801": 2}`) == parse(`{"\uD801": 2, "\ud800": 0, "\uD800": 1}`)
}

// The ways to write a string that are easiest to confuse.
const pieces: List<Text> = [
  "",
  "a",
  `\u0061`,
  `\ud800`,
  `\uD800`,
  `\ud801`,
  `\udc00`,
  "\u{10000}",
  `\ufffd`,
  "\u{fffd}",
  `\"`,
  `\\`,
  `\\ud800`,
  `\"\\ud800\"`,
  `\":`,
]

test "two strings or keys are read alike only if they have the same value" {
  shape = each(`"@"`, `{"@": 1}`, `{"\"": [1.0, {"\udc00": "\u0061"}], "@": 1, "\ud800": 2}`)
  var meanings = List<(Value, Text)>()
  for start in pieces {
    for end in pieces {
      reply = shape.replace("@", start + end)
      meanings.push((parse(reply), json.normalize(reply)))
    }
  }

  for (a, normal_a) in meanings {
    expect meanings.all(((b, normal_b)) => (a == b) == (normal_a == normal_b))
  }
}

test "a repeated key keeps its last value" { expect parse(`{"a": 1, "a": 2}`) == parse(`{"a": 2}`) }

test "what isn't JSON is kept as it came" {
  reply = each("", "<h1>Bad gateway</h1>", `{"cut": `)
  expect parse(reply) == :not_json(copy reply.bytes)
}

test "a reply that is too deep is refused" {
  expect parse("[".repeat(1000) + "]".repeat(1000)).type_of() == :list
  expect parse("[".repeat(1001) + "]".repeat(1001)) fails :too_deep
}

test "a digest can ignore order, and notices the rest" {
  value = parse(`{"a": [1, [2, 3]], "b": 4}`)
  shuffled = parse(`{"b": 4, "a": [[3, 2], 1]}`)
  expect shuffled.digest() != value.digest()
  expect shuffled.digest(ignores_order: true) == value.digest(ignores_order: true)
  other = each(`{"a": [2, [1, 3]], "b": 4}`, `{"b": [1, [2, 3]], "a": 4}`, `{"a": [1, [2, 3]]}`)
  expect parse(other).digest(ignores_order: true) != value.digest(ignores_order: true)
}
