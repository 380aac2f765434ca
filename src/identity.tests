import ./comparing { Triple }
import ./value

test "a path that a report wouldn't write for a list is refused" {
  bad = each(
    "headers[",
    "",
    "headers",
    "$headers",
    "$.a[",
    "$.a[0]",
    "$[]a",
    "$[?]",
    "$.?",
    "$[=7].a",
    "$.a*",
    "$.a%",
    "$.%61",
    "$.a\n",
    "GET /a $.b",
  )

  expect Identity.new(bad, "name") fails BadIdentity { .. }
}

test "a field that isn't just keys is refused" {
  expect Identity.new("$", each("", "*", "a.*", "a[]", "a[0].b", "?", "%")) fails BadIdentity { .. }
}

test "a refusal quotes the identity" {
  message = "{Identity.new("headers[", "name")}" catch e { "{e}" }
  expect message.starts_with(`"headers[" by "name" isn't an identity: its path has to be`)
}

fn expect_can_be_given(key: Str) {
  object = "\{{json.quote(key)}: 7}"
  triple = Triple { request: "", first_old: object, second_old: object, new: object }
  [_, reported] = comparing.of_triple(triple).seen.keys() else panic("not the root and one key")

  given = Identity.new(reported, "item{reported[1..]}")
  expect find_deciding([given], reported) == 0
  expect given.name_of(value.parse("\{\"item\": {object}}")) == Name.number("7")
}

test "any key can be given, as a report writes it" (key: Text) { expect_can_be_given(key) }

test "so can a key that a report writes as its JSON" { expect_can_be_given("\u{fffd}\"") }

fn deciding(list_path: Str) -> Size? {
  find_deciding(["$", "$.a.b", "$.*.b", "$.a[]"].map(each => Identity.new(each, "id")), list_path)
}

test deciding {
  "$"             => 0
  "GET /v1.2/a $" => 0
  "$.a"           => none
  "$.a.b"         => 1
  "$.a.bc"        => none
  "$.c.b"         => 2
  "$.?.b"         => 2
  "$[].b"         => none
  "$.a[]"         => 3
  "$.a[=7]"       => 3
  "$.a[?]"        => 3
  "$.a[][]"       => none
}

fn name(item: Str) -> Name? { Identity.new("$", "a.id").name_of(value.parse(item)) }

test name {
  `{"a": {"id": 1.0}}`      => Name.number("1")
  `{"a": {"id": "\u0031"}}` => Name.string("1")
  `{"a": {"id": ""}}`       => Name.string("")
  `{"a": {"id": null}}`     => none
  `{"a": {"id": true}}`     => none
  `{"a": {"id": [1]}}`      => none
  `{"a": [{"id": 1}]}`      => none
  `{"a": 1, "a.id": 1}`     => none
  "1"                       => none
}
