import ./value

test "a short value is quoted whole" {
  expect of(value.parse(`{"a": [1, "x", null], "b": {}}`)) == `{"a":[1,"x",null],"b":{}}`
  expect of(value.parse("Oops\n")) == `not JSON: "Oops\n"`
  expect of(value.parse([0xe9, 0xc3, 0xa9, 0xff])) == `not JSON: "\xe9é\xff"`
}

test "a long value is cut between characters" {
  expect of(:scalar(:string, "é".repeat(500))) == `"` + "é".repeat(29) + "…"
  expect of(value.parse("[{"1,".repeat(500)}1]")) == "[{"1,".repeat(29)}1…"
}

test "long strings are quoted where they differ" {
  start = "x".repeat(100)
  (left, right) = of_pair(:scalar(:string, "{start}a"), :scalar(:string, "{start}b"))
  expect left == `"…xxxxxxxxxxxxa"` and right == `"…xxxxxxxxxxxxb"`
}

test "half a surrogate pair is quoted as its escape" {
  expect of(value.parse(`{"\uD800": "a\udc00"}`)) == `{"\ud800":"a\udc00"}`
}
