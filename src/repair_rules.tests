import ./sample_rules { convert, decoded, fill_in, in_each, rename, split }

// Returns the message's JSON after the rule, or else its problem.
fn applied(rule: Str, message: Str) -> Text {
  rules = decoded([rule])
  var tree = json.parse(message).tree(), ledger = ledger_for(rules)
  rules[0].apply(edit tree, edit ledger) catch Problem(problem) {
    return "{problem.field}: {problem.reason.name}"
  }

  tree.json()
}

test "rename moves a value, and never overwrites one" {
  rule = rename("/zip", "/to/postcode")
  expect applied(rule, `{"zip":"N1","kg":1.50e0}`) == `{"kg":1.50e0,"to":{"postcode":"N1"}}`
  expect applied(rule, `{"zip":1,"to":{"postcode":" "}}`) == `{"to":{"postcode":1}}`
  expect applied(rule, `{"city":"Leeds"}`) == `{"city":"Leeds"}`
  expect applied(rule, `{"zip":null}`) == `{"to":{"postcode":null}}`
  expect applied(rule, `{"zip":1,"to":{"postcode":0}}`) == "/to/postcode: target_taken"
  expect applied(rule, `{"zip":1,"to":"Ann"}`) == "/to/postcode: target_taken"
}

test "an old name that's null or blank doesn't stop a message that has the new one" {
  message = `{"postcode":"N1","zip":` + each("null", `""`) + "}"
  expect applied(rename("/zip", "/postcode"), message) == message
}

test "a field can be put where its object is null or blank" {
  message = `{"to":` + each("null", `""`) + `,"zip":"N1"}`
  expect applied(rename("/zip", "/to/postcode"), message) == `{"to":{"postcode":"N1"}}`
  expect applied(fill_in("/to/country", `"GB"`), message) == `{"to":{"country":"GB"},"zip":"N1"}`
}

test "a field can be renamed to a place inside itself" {
  expect applied(rename("/w", "/w/kg"), `{"w":2}`) == `{"w":{"kg":2}}`
}

test "split trims its parts, and the last takes the rest" {
  rule = split("/name", " ", ["/name", "/family"])
  expect applied(rule, `{"name":" Zoë  van Dijk "}`) == `{"name":"Zoë","family":"van Dijk"}`
  expect applied(rule, `{"name":null}`) == `{"name":null}`
  expect applied(rule, `{"name":"Zoë "}`) == "/name: too_few_parts"
  expect applied(rule, `{"name":7}`) == "/name: wrong_type"
  expect applied(rule, `{"name":"a b","family":"c"}`) == "/family: target_taken"
}

test "an empty part doesn't shift the parts after it" {
  separator = each("|", "\t", "\n", " | ")
  rule = split("/to", separator, ["/name", "/firm", "/city"])
  message = json.object().put("to", ["Ann", "", "Leeds", "UK"].join(separator))
  expect applied(rule, message.finish())
    == json.object().put("name", "Ann").put("firm", "").put("city", "Leeds{separator}UK").finish()
}

type Piece = Int where 0 <= it < 3
type Pieces = List<Piece> where 2 <= it.size <= 10

test "split gives back the parts that were joined, unless only spaces joined them" (
  pieces: Pieces,
) {
  separator = each(",", "\t", "\n", "\r\n", ", ", " /", " - ", "\u{a0}")
  parts = pieces.map(piece => ["", "Zoë", "van Dijk"][piece])
  joined = parts.join(separator)
  if joined.is_blank() { return }  // That counts as missing.

  var into = List<Text>(), expected = json.object()
  for at, part in parts {
    into.push("/{at}")
    expected = expected.put("{at}", part)
  }

  rule = split("/all", separator, into)
  expect applied(rule, json.object().put("all", joined).finish()) == expected.finish()
}

test "default only fills a field that's missing, null or blank" {
  rule = fill_in("/n", "1.0")
  expect applied(rule, each(`{}`, `{"n":null}`, `{"n":" "}`)) == `{"n":1.0}`
  kept = each(`{"n":0}`, `{"n":false}`, `{"n":[]}`)
  expect applied(rule, kept) == kept
}

test "a default keeps its type" {
  value = each(`"1"`, "1", "true")
  expect applied(fill_in("/n", value), `{}`) == `{"n":` + value + "}"
}

test "convert reads a number or its text, and writes a number" {
  rule = convert("/w", "lb", "kg", none, places: 2)
  expect applied(rule, each(`{"w":10}`, `{"w":" 10 "}`)) == `{"w":4.54}`
  expect applied(rule, `{}`) == `{}`
  expect applied(rule, each(`{"w":"ten"}`, `{"w":[10]}`)) == "/w: not_a_number"
  expect applied(rule, `{"w":0.01}`) == "/w: rounds_to_zero"
  expect applied(rule, `{"w":1e999}`) == "/w: out_of_range"
}

test "with a unit field, convert only touches values in that unit" {
  rule = convert("/w", "lb", "kg", "/unit")
  expect applied(rule, `{"w":10,"unit":"LBS"}`) == `{"w":4.536,"unit":"kg"}`
  kept = each(`{"w":10,"unit":"kg"}`, `{"w":10,"unit":1}`, `{"w":10}`, `{"unit":"lb"}`)
  expect applied(rule, kept) == kept
}

test "each applies a rule to every item of a list" {
  rule = in_each("/parcels", rename("/w", "/kg"))
  expect applied(rule, `{"parcels":[{"w":1},{},3],"w":2}`) == `{"parcels":[{"kg":1},{},3],"w":2}`
  expect applied(rule, `{"parcels":{"w":1}}`) == "/parcels: wrong_type"
  expect applied(rule, `{"parcels":[{},{"w":1,"kg":2}]}`) == "/parcels/1/kg: target_taken"
}

test "a default doesn't make a parcel out of a null" {
  rule = in_each("/parcels", fill_in("/kg", "1"))
  expect applied(rule, `{"parcels":[{},null]}`) == "/parcels/1/kg: target_taken"
}

test "no rule goes on through a list that's already too large to send" {
  (deep, other) = ("/a".repeat(90), "/b".repeat(90))
  rule = each(
    rename("/text", deep),
    split("/text", " ", [deep, other]),
    fill_in(deep, "1"),
    convert("/kg", "kg", "g", none),
  )

  parcels: List<Text> = List.filled(1_000, `{"text":"a b","kg":1e300}`)
  message = json.object().raw_list("parcels", parcels + [`{"text":1,"kg":[],"a":1}`])
  expect applied(in_each("/parcels", rule), message.finish()) == ": too_large"
}

test "a pointer can name any member, but not an item of a list" {
  expect applied(rename("/a~1b~01", "/"), `{"a/b~1":1}`) == `{"":1}`
  expect applied(rename("/a/0", "/b"), `{"a":[1]}`) == "/a: wrong_type"
  expect applied(fill_in("/a/0", "2"), `{"a":[1]}`) == "/a/0: target_taken"
}

test "a rule that makes no sense is refused" {
  rule = each(
    `{"op":"delete","field":"/a"}`,
    `{"op":"rename","field":"a","to":"/b"}`,
    `{"op":"rename","field":"/a~2","to":"/b"}`,
    `{"op":"split","field":"/a","separator":"","into":["/b","/c"]}`,
    `{"op":"split","field":"/a","separator":",","into":["/b"]}`,
    `{"op":"default","field":"/a"}`,
    `{"op":"default","field":"/a","value":null}`,
    `{"op":"convert","field":"/a","from":"lb","to":"cm"}`,
    `{"op":"convert","field":"/a","from":"lb","to":"kg","order_unit_field":"/u"}`,
    `{"op":"convert","each":"/p","field":"/a","from":"lb","to":"kg","order_unit_field":"u"}`,
  )

  expect json.decode_strict<Rule>(rule) fails _
}

// ## Orders of another shape than a rule expects

// What a sender may write in place of an object, which "*" stands for.
table Shape    | written: Str {
  lone         | "*"
  listed       | "[*]"
  listed_twice | "[[*]]"
  empty_list   | "[]"
  null         | "null"
  blank        | `" "`
  number       | "3"
}

type Reach = found | absent | blocked(Text)

// What a rule meets on its way down through these shapes, if its `each` ends at that depth.
fn reach(shapes: [Shape], each_depth: Int) -> Reach {
  var path = ""
  for at, shape in shapes {
    path += "/a"
    match (shape, at + 1 == each_depth) {
      (:lone, false) => {}
      (:listed, true) => path += "/0"
      (:listed_twice, true) => return :blocked("{path}/0")
      (:lone | :number, true) | (:listed | :listed_twice, false) => return :blocked(path)
      (:empty_list | :null | :blank, _) | (:number, false) => return :absent
    }
  }

  :found
}

test "no rule passes over a value because of a list that it didn't expect, or didn't find" {
  shapes = [each(Shape.all), each(Shape.all), each(Shape.all)]
  var message = `{"w":"1.5"}`
  for shape in reverse shapes {
    message = json.object().raw("a", shape.written.replace("*", message)).finish()
  }

  for each_depth in 0..=3 {
    list: Text? = if each_depth > 0 { "/a".repeat(each_depth) } else { none }
    holder = "/a".repeat(3 - each_depth)
    field = "{holder}/w"
    for rule in [
      rename(field, "/x"),
      split(field, ".", ["/x", "/y"]),
      convert(field, "kg", "g", none),
    ] {
      outcome = applied(in_each(list, rule), message)
      match reach(shapes, each_depth) {
        :found => expect outcome.starts_with("\{") and not outcome.contains(`"w":"1.5"`)
        :absent => expect outcome == message
        :blocked(path) => expect outcome == "{path}: wrong_type"
      }
    }

    // A default's `each` is like any other, but its field is a target.
    :blocked(path) = reach(shapes, each_depth) else continue
    target = if list is some(pointer) { "{pointer}/0{holder}/x" } else { "{holder}/x" }
    expect applied(in_each(list, fill_in("{holder}/x", "1")), message)
      == if path.count("/") <= each_depth { "{path}: wrong_type" } else { "{target}: target_taken" }
  }
}

// ## Nulls and blanks

// Drops the members that are null or blank, and the objects that are then empty if `is_thorough`.
fn without_blanks(tree: Tree, is_thorough: Bool) -> Tree {
  :object(members) = tree else return tree
  var kept = json.from_members([])
  for at, name in members.names {
    value = without_blanks(members.values[at], is_thorough)
    written = value.json()
    if written is "null" | `" "` or (is_thorough and written == `{}`) { continue }
    _ = kept.put(name, value)
  }

  kept.sort()
  kept
}

fn substance(outcome: Str) -> Text {
  without_blanks(Tree.read_json(outcome) else return outcome, is_thorough: true).json()
}

test "every rule treats a null or a blank text as it does a missing field" {
  values = ["null", `" "`, `"1 2"`, `"lb"`, "3", `{"c":null}`, `{"c":" "}`, `{"c":4}`]
  pointers = ["/a", "/b", "/a/c", "/b/c", "/b/c/d"]
  (field, other) = (each(pointers), each(pointers))
  rule = each(
    rename(field, other),
    split(field, " ", [other, "/e"]),
    fill_in(field, "5"),
    convert(field, "lb", "kg", other),
  )

  for a in values {
    for b in values {
      message = json.object().raw("a", a).raw("b", b).finish()
      bare = without_blanks(json.parse(message).tree(), is_thorough: false).json()
      expect substance(applied(rule, message)) == substance(applied(rule, bare))
    }
  }
}
