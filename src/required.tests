fn checked(required: Str, message: Str) -> List<Text> {
  found = problems(json.parse(message).tree(), json.decode<List<RequiredField>>(required))
  found.map(problem => "{problem.field}: {problem.reason.name}")
}

test "a null, a blank text or an empty list doesn't count as there" {
  required = `[{"field":"/a/b"}]`
  lacking = each(`{}`, `{"a":1}`, `{"a":{"b":null}}`, `{"a":{"b":" "}}`, `{"a":{"b":[]}}`)
  expect checked(required, lacking) == ["/a/b: missing"]
  expect checked(required, each(`{"a":{"b":0}}`, `{"a":{"b":false}}`)).is_empty()
}

test "each kind takes just its own values" {
  samples = [
    ("text", `"1"`),
    ("number", "1"),
    ("boolean", "true"),
    ("list", "[1]"),
    ("object", `{}`),
  ]
  for (kind, _) in samples {
    for (actual, value) in samples {
      found = checked(`[{"field":"/a","kind":"` + kind + `"}]`, `{"a":` + value + "}")
      expect if kind == actual { found.is_empty() } else { found == ["/a: wrong_type"] }
    }
  }
}

test "every required field is reported" {
  required = `[{"field":"/unit","one_of":["kg","g"]},{"field":"/city"}]`
  unexpected = each(`{"unit":"KG"}`, `{"unit":1}`)
  expect checked(required, unexpected) == ["/unit: not_allowed", "/city: missing"]
  expect checked(required, `{"unit":"g","city":"York"}`).is_empty()
}

test "each checks every item of a list, if there is one" {
  required = `[{"each":"/parcels","field":"/kg"}]`
  expect checked(required, each(`{}`, `{"parcels":[]}`, `{"parcels":[{"kg":1}]}`)).is_empty()
  expect checked(required, `{"parcels":[{"kg":1},{},{}]}`) == ["/parcels/1/kg: missing"]
  expect checked(required, `{"parcels":{"kg":1}}`) == ["/parcels: wrong_type"]
}
