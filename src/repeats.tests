// A message that fails again is never put through the same rule automatically.
import json
import server/scenarios { kill, start }
import ./sample_rules { by_order_unit, convert, in_each, rename }
import ./scenes {
  add_country, Desk, lease_one, open_desk, park, park_and_release, preview, preview_from_original,
  recall_repair, reject_lease, release_preview, release_rules, right_rule, set_up_automatic,
  status_on_parking, to_kg, with_server,
}

with scenarios

test "a weight isn't converted twice, whichever repair or group it meets next" {
  (code, rules) = each(
    ("heavy", ""),
    ("heavy", to_kg),
    ("light", to_kg),
    ("light", "{add_country},{to_kg}"[..]),
    ("light", convert("/kg", "oz", "kg", none, places: 9)),
  )

  with_server(() => {
    desk = open_desk()
    heavy = set_up_automatic(desk, "heavy", to_kg)
    id = park(desk.mill, "acme", "2", `{"postcode":"N1","kg":100}`, "heavy").text_at("id")
    leased = lease_one(desk.mill)
    if not rules.is_empty() {
      _ = desk.ann.delete("/groups/{heavy}/automatic")
      _ = set_up_automatic(desk, code, rules)
    }

    kill()
    start([])
    expect reject_lease(desk.mill, leased, code).text_at("status") == "parked"
    expect desk.ann.get("/messages/{id}").text_at("body") == `{"postcode":"N1","kg":45.359}`
  })
}

test "a weight isn't converted twice under two names" {
  to_weight = rename("/kg", "/weight")
  weight_to_kg = convert("/weight", "lb", "kg", none)
  (first, second) =
    each((to_kg[..], "{to_weight},{weight_to_kg}"[..]), ("{to_kg},{to_weight}"[..], weight_to_kg))

  with_server(() => {
    desk = open_desk()
    _ = set_up_automatic(desk, "heavy", first)
    _ = set_up_automatic(desk, "bad_weight", second)
    id = park(desk.mill, "acme", "2", `{"postcode":"N1","kg":100}`, "heavy").text_at("id")
    status = reject_lease(desk.mill, lease_one(desk.mill), "bad_weight").text_at("status")
    expect desk.ann.get("/messages/{id}").text_at("body").contains(":45.359}")
    expect status == "parked"
  })
}

// Converts each parcel's weight, by its own unit, by the order's and by neither.
fn parcel_rules(from: Str, to: Str) -> List<Text> {
  [
    in_each("/parcels", convert("/weight", from, to)),
    by_order_unit("/parcels", convert("/weight", from, to)),
    in_each("/parcels", convert("/weight", from, to, none)),
  ]
}

test "a parcel isn't converted automatically again, whichever unit field the rules name" {
  (first, second) = (each(parcel_rules("lb", "kg")), each(parcel_rules("kg", "g")))
  with_server(() => {
    desk = open_desk()
    _ = set_up_automatic(desk, "heavy", first)
    _ = set_up_automatic(desk, "light", "{add_country},{second}")
    own_unit = if first.contains("order_unit_field") { "null" } else { `"lb"` }
    body = `{"postcode":"N1","unit":"lb","parcels":[{"weight":10,"unit":` + own_unit + "}]}"
    expect status_on_parking(desk.mill, "acme", body, "heavy") == "released"
    expect reject_lease(desk.mill, lease_one(desk.mill), "light").text_at("status") == "parked"
    expect status_on_parking(desk.mill, "acme", body, "light") == "released"
  })
}

test "two automatic repairs can't pass a message back and forth, but an agent can repeat one" {
  with_server(() => {
    desk = open_desk()
    Desk { ann, mill, .. } = desk
    heavy = set_up_automatic(desk, "heavy", to_kg)
    _ = set_up_automatic(desk, "no_country", add_country)
    _ = park(mill, "acme", "2", `{"postcode":"N1","kg":100}`, "heavy")
    expect reject_lease(mill, lease_one(mill), "no_country").text_at("status") == "released"
    expect reject_lease(mill, lease_one(mill), "heavy").text_at("status") == "parked"

    expect release_preview(ann, preview(ann, heavy, to_kg)).status() == 200
    expect lease_one(mill).text_at("leases.0.body")
      == `{"postcode":"N1","kg":20.574,"country":"GB"}`
  })
}

// ## After a recall or a fresh start

type Undoing = recalled | dropped

// Releases `undone` on the group's one message, and then `kept` in its place.
fn replace_repair(desk: Desk, group: Str, undone: Str, kept: Str, how: Undoing) {
  repair = release_rules(desk.ann, group, undone)
  match how {
    :recalled => {
      _ = recall_repair(desk.ann, repair)
      _ = release_rules(desk.ann, group, kept)
    }
    :dropped => {
      _ = reject_lease(desk.mill, lease_one(desk.mill), "heavy")
      _ = release_preview(desk.ann, preview_from_original(desk.ann, group, kept))
    }
  }
}

test "a rule that was recalled or dropped still bars its kind, but only on the same pointer" {
  (how, name) = (each(Undoing.all), each("/weight", "/wt"))
  with_server(() => {
    desk = open_desk()
    _ = set_up_automatic(desk, "light", right_rule)
    body = json.object().put("postcode", "N1").put(name[1..], 10).finish()
    heavy = park(desk.mill, "acme", "2", body, "heavy").text_at("group")
    replace_repair(desk, heavy, convert(name, "oz", "kg", none), rename("/wt", "/weight"), how)

    arrival = reject_lease(desk.mill, lease_one(desk.mill), "light")
    shown = desk.ann.get("/messages/{arrival.text_at("id")}")
    expect (shown.text_at("status"), shown.text_at("body"))
      == if name == "/weight" {
        ("parked", `{"postcode":"N1","weight":10}`)
      } else {
        ("released", `{"postcode":"N1","weight":4.536}`)
      }
  })
}

test "a converted weight isn't followed through a rename that was recalled" {
  with_server(() => {
    desk = open_desk()
    _ = set_up_automatic(desk, "light", right_rule)
    _ = park_and_release(desk, `{"postcode":"N1","wt":10}`, convert("/wt", "lb", "kg", none))
    heavy = reject_lease(desk.mill, lease_one(desk.mill), "heavy").text_at("group")
    replace_repair(desk, heavy, rename("/wt", "/w"), rename("/wt", "/weight"), :recalled)

    arrival = reject_lease(desk.mill, lease_one(desk.mill), "light")
    expect arrival.text_at("status") == "parked"
    expect desk.ann.get("/messages/{arrival.text_at("id")}").text_at("body")
      == `{"postcode":"N1","weight":4.536}`
  })
}

// ## Drawn histories

type Measure = net | gross
type WeightEdit = convert(Measure) | rename(Measure) | rename_holder
type WeightEdits = List<WeightEdit> where 1 <= it.size <= 3
type History = List<WeightEdits> where it.size <= 4

// Where a message's two weights are by now, which is in one object or in the items of a list.
data Layout { is_list: Bool, holder: Text = "/parcel", paths: List<Text> = ["/net", "/gross"] }

fn Layout.pointer(self, measure: Measure) -> Text {
  if @is_list { @paths[Int(measure)] } else { @holder + @paths[Int(measure)] }
}

// Returns the rule that makes this edit. A rename always picks a name that hasn't been used.
fn Layout.make(edit self, step: WeightEdit) -> Text {
  list = if @is_list { some(@holder) } else { none }
  match step {
    :convert(measure) => in_each(list, convert(@pointer(measure), "kg", "g", none))
    :rename(measure) => {
      field = @pointer(measure)
      @paths[Int(measure)] += "_"
      in_each(list, rename(field, @pointer(measure)))
    }
    :rename_holder => {
      rule = rename(@holder, "{@holder}_")
      @holder += "_"
      rule
    }
  }
}

test "an automatic repair runs unless it converts a weight a second time, under any name" (
  is_list: Bool,
  history: History,
) {
  with_server(() => {
    desk = open_desk()
    var layout = Layout { is_list }
    for at, edits in history {
      _ = set_up_automatic(desk, "fault {at}", edits.map(step => layout.make(step)).join(","))
    }

    parcel = if is_list { `[{"net":1,"gross":2}]` } else { `{"net":1,"gross":2}` }
    body = json.object().put("postcode", "N1").raw("parcel", parcel).finish()
    var arrival = park(desk.mill, "acme", "2", body, "fault 0"), done = List<WeightEdit>()
    for at, edits in history {
      // Two conversions of a weight in one repair are both from kg, so that fails with wrong_unit.
      done += edits
      if edits.any(step => step is :convert(_) and done.count(it => it == step) > 1) {
        expect arrival.text_at("status") == "parked"
        break
      }

      expect arrival.text_at("status") == "released"
      arrival = reject_lease(desk.mill, lease_one(desk.mill), "fault {at + 1}")
    }
  })
}
