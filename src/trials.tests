import ./sample_rules { convert, decoded, fill_in, in_each, rename, split }

const weight_rules: List<Text> = [
  split("/weight", " ", ["/weight/value", "/weight/unit"]),
  convert("/weight/value", "lb", "kg", "/weight/unit"),
]

fn shown(changes: [Change]) -> Text { json.encode(changes.map(change => change.view())) }

fn tried(body: Str, rules: [Text]) -> Trial {
  wanted = json.decode<List<RequiredField>>(`[{"field":"/weight/unit","one_of":["kg"]}]`)
  run(body, decoded(rules), wanted)
}

test "rules run in order, and the rest of the message is left as it was" {
  :passed(repaired) = tried(`{"n":1.10e30, "weight":"10 lb"}`, weight_rules) else panic("it failed")
  expect repaired.body == `{"n":1.10e30,"weight":{"value":4.536,"unit":"kg"}}`
  expect shown(repaired.changes)
    == `[{"field":"/weight","before":"10 lb","after":{"value":4.536,"unit":"kg"}}]`
}

test "a message that still lacks a required field fails, with its changes shown" {
  :failed(failed) = tried(`{"weight":"10 st"}`, weight_rules) else panic("it passed")
  expect failed.problems == [Problem { field: "/weight/unit", reason: :not_allowed }]
  expect failed.rule is none and failed.changes.size == 1
}

test "a rule that can't be carried out is named, and none of its own work is shown" {
  :failed(failed) = tried(`{"weight":"ten lb"}`, weight_rules) else panic("it passed")
  expect failed.problems == [Problem { field: "/weight/value", reason: :not_a_number }]
  expect failed.rule == 1
  expect shown(failed.changes)
    == `[{"field":"/weight","before":"ten lb","after":{"value":"ten","unit":"lb"}}]`
}

test "a message that can't be written back whole isn't repaired" {
  deep = `{"a":` + "[".repeat(100) + "]".repeat(100) + "}"
  body =
    each("", "UNH+1", "[]", `{"a":1,"a":2}`, `{"a":[{"b":1,"b":2}]}`, `{"a":"\ud83d"}`, deep[..])
  expect tried(body, weight_rules) == refused(:unreadable)
}

test "a byte-order mark is dropped like spacing" {
  :passed(repaired) = tried("\u{feff}" + `{"weight":"1 kg"}`, weight_rules) else panic("it failed")
  expect repaired.body == `{"weight":{"value":"1","unit":"kg"}}`
}

test "a repair can't nest a message too deep to read back" {
  rules = [fill_in("/".repeat(101), "1")]
  expect tried(`{}`, rules) is :failed(failed) and failed.problems[0].reason == :too_large
}

test "a repair can't blow a message up" {
  body = `{"parcels":[` + `{},`.repeat(999) + `{}]}`
  rules = [in_each("/parcels", fill_in("/note", json.quote("a".repeat(200))))]
  problems: List<Problem> = [Problem { field: "", reason: :too_large }]
  expect tried(body, rules) == :failed(Failed { problems, rule: 0, changes: [] })
}

// Ways to put many values under one long pointer.
type Bulk = long_list | wide_object | deep_list | escaped_name

fn Bulk.filled_with(self, number: Int) -> Text {
  list = json.encode(List.filled(4_000, number))
  (name, levels, values): (Text, Int, Text) = match self {
    :long_list => ("k".repeat(2_000), 1, list)
    :wide_object =>
      ("k".repeat(8_000), 1, json.encode(Map.of_pairs(List.filled_by(1_000, n => ("{n}", number)))))
    :deep_list => ("k".repeat(20), 90, list)
    :escaped_name => ("/".repeat(1_000), 1, list)
  }

  var held = values
  for _ in 0..levels { held = json.object().raw(name, held).finish() }
  held
}

const replace_from: List<Text> = [rename("/from", "/old"), rename("/to", "/from")]

test "changes that are too large aren't listed, however the trial would have ended" {
  bulk = each(Bulk.all)
  body = json.object().raw("from", bulk.filled_with(1)).raw("to", bulk.filled_with(2)).finish()
  last_rule =
    each(fill_in("/weight/unit", `"kg"`), fill_in("/weight/unit", `"st"`), rename("/from", "/old"))

  :failed(failed) = tried(body, replace_from + [last_rule]) else panic("it passed")
  expect failed.problems == [Problem { field: "", reason: :too_large }]
  expect failed.rule is none and failed.changes.is_empty()
}

test "the pointers of a message's changes can come to 4 MiB, and no more" {
  extra = each(0, 1)
  name = "k".repeat(4_184)
  in_list = List.filled_by(1_000, n => "/from/{name}/{n}".size).sum()
  filler = "f".repeat((4 << 20) + extra - in_list - "/to".size - "/old".size - "/from/".size)
  (ones, twos) = (List.filled(1_000, 1), List.filled(1_000, 2))
  body = json
    .object()
    .object("from", json.object().put(name, ones))
    .object("to", json.object().put(name, twos).put(filler, 1))
  rules = decoded(replace_from)
  expect run(body.finish(), rules, []).changes().size == if extra == 0 { 1_003 } else { 0 }
}

test "the most changes that a swap can make are listed, with names of 100 letters" {
  name = "k".repeat(100)
  (ones, twos) = (List.filled(16_300, 1), List.filled(16_300, 2))
  body = json
    .object()
    .object("from", json.object().put(name, ones))
    .object("to", json.object().put(name, twos))
  rules = decoded(replace_from + [rename("/old", "/to")])
  expect run(body.finish(), rules, []).changes().size == 32_600
}

type Growth = rename | split | default | convert
type Levels = Int where 1 <= it <= 10
type Growths = List<(Growth, Levels)> where it.size <= 4

test "the effort allows for all that the rules add to each parcel" (growths: Growths) {
  var added = List<Text>()
  for at, (growth, levels) in growths {
    target = "/{at}".repeat(levels)
    match growth {
      :rename => added.push(rename("/r", target))
      :split => added.push(split("/s", ",", ["{target}/a", "{target}/b"]))
      :default => added.push(fill_in(target, "1"))
      :convert => {
        added.push(convert("/w", "g", "g", none))  // so that its unit is known
        added.push(convert("/w", "g", "g", target))
      }
    }
  }

  rules = decoded(added.map(rule => in_each("/p", rule)))
  parcels: List<Text> = List.filled(50, `{"r":1,"s":"a,b","w":1}`)
  body = json.object().raw_list("p", parcels).finish()
  :passed(repaired) = run(body, rules, []) else panic("it failed")
  expect effort(body, rules, []) >= repaired.body.size * rules.size
}
