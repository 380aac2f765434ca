test "spelling doesn't change a value" {
  expect parse(`{"a": 1.0, "b": "\u00e9"}`) == parse(`{"b":"é","a":1}`)
  expect parse("[-0, 1e2, 10000000000000000000]") == parse("[0, 100, 1e19]")
}

test "numbers aren't rounded, and aren't strings" {
  expect parse("9007199254740993") != parse("9007199254740992")
  expect parse("1e99999999999999999999999") != parse("1e99999999999999999999998")
  expect parse("1") != parse(`"1"`)
}

test "half a surrogate pair isn't mistaken for another character" {
  expect parse(`"\ud83d"`) != parse(each(`"\ud83e"`, `"\ufffd"`))
  expect parse(`"\ud83d"`) == parse(`"\uD83D"`)
}

test "a repeated key keeps its last value" { expect parse(`{"a": 1, "a": 2}`) == parse(`{"a": 2}`) }

test "what isn't JSON is kept as it came" {
  reply = each("", "<h1>Bad gateway</h1>", `{"cut": `)
  expect parse(reply) == :not_json(copy reply.bytes)
}

test "a reply that is too deep is refused" {
  expect parse("[".repeat(1000) + "]".repeat(1000)).type_of() == :list
  expect parse("[".repeat(1001) + "]".repeat(1001)) fails :too_deep
}

test "a digest can ignore order, and notices the rest" {
  value = parse(`{"a": [1, [2, 3]], "b": 4}`)
  shuffled = parse(`{"b": 4, "a": [[3, 2], 1]}`)
  expect shuffled.digest() != value.digest()
  expect shuffled.digest(ignores_order: true) == value.digest(ignores_order: true)
  other = each(`{"a": [2, [1, 3]], "b": 4}`, `{"b": [1, [2, 3]], "a": 4}`, `{"a": [1, [2, 3]]}`)
  expect parse(other).digest(ignores_order: true) != value.digest(ignores_order: true)
}
