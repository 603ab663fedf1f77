// Helpers for the tests that write rules and try them on one message. Each rule is its JSON, as an
// agent would send it, and `decoded` gives the typed ones.
import json
import ./repair_rules { Rule }
import ./required { RequiredField }
import ./trials

pub fn convert(
  field: Str,
  from: Str = "inch",
  to: Str = "cm",
  unit_field: Text? = "/unit",
  places: Int? = none,
) -> Text {
  var rule = json.object().put("op", "convert").put("field", field).put("from", from).put("to", to)
  if places is some(count) { rule = rule.put("places", count) }
  rule.opt_text("unit_field", unit_field).finish()
}

pub fn rename(field: Str, to: Str) -> Text {
  json.object().put("op", "rename").put("field", field).put("to", to).finish()
}

pub fn split(field: Str, separator: Str, into: [Text]) -> Text {
  rule = json.object().put("op", "split").put("field", field).put("separator", separator)
  rule.put("into", into).finish()
}

// `value` is JSON.
pub fn fill_in(field: Str, value: Str) -> Text {
  json.object().put("op", "default").put("field", field).raw("value", value).finish()
}

// With no list, the rule stays as it is.
pub fn in_each(list: Str?, rule: Str) -> Text {
  `{"each":` + json.quote(list else return rule) + "," + rule[1..]
}

pub fn in_parcels(rules: [Text]) -> List<Text> { rules.map(rule => in_each("/parcels", rule)) }

// Makes a conversion's unit field the order's, for the items of this list.
pub fn by_order_unit(list: Str, conversion: Str) -> Text {
  in_each(list, conversion.replace(`"unit_field"`, `"order_unit_field"`))
}

pub fn decoded(rules: [Text]) -> List<Rule> { rules.map(rule => json.decode_strict<Rule>(rule)) }

// Returns the message's JSON after the repair, or else its problems.
pub fn repaired(body: Str, rules: [Text], wanted: [RequiredField] = []) -> Text {
  match trials.run(body, decoded(rules), wanted) {
    :passed(passed) => passed.body
    :failed(failed) => failed.problems.map(it => "{it.field}: {it.reason.name}").join(", ")
  }
}

pub fn with_sorted_names(outcome: Str) -> Text {
  var tree = json.Tree.read_json(outcome) else return outcome
  tree.sort()
  tree.json()
}

pub fn with_id(object: Str) -> Text { `{"id":1,` + object[1..] }

// Converting among these only adds or drops zeros, so the tests need none of the code's arithmetic.
pub table Metric | zeros: Int {
  mm             | 0
  cm             | 1
  m              | 3
}

// The sides of a parcel. Each has a first digit of its own, so that it can be told from the others.
pub type Side = length | width | height

// More than any drawn repair can drop.
const spare_zeros = 30

pub fn Side.number(self, zeros: Int) -> Text { "{Int(self) + 1}{"0".repeat(spare_zeros + zeros)}" }
