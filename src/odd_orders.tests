// An order with too many changes to list, among ordinary ones.
import json
import server/scenarios
import ./sample_rules { rename }
import ./scenes {
  add_country, clear_group, Desk, lease_one, open_desk, park, park_and_release, pause, preview,
  reject_lease, set_up_automatic, with_server,
}

with scenarios

const swap = [rename("/from", "/tmp"), rename("/to", "/from"), rename("/tmp", "/to")].join(",")
const plain_order = `{"postcode":"N1","from":"A","to":"B"}`

fn odd_address(number: Int) -> Text {
  json.object().put("k".repeat(16_000), List.filled(8_000, number)).finish()
}

// Swapping its addresses makes 16,000 changes, whose pointers each have 16,000 letters.
fn odd_order() -> Text {
  json.object().put("postcode", "N1").raw("from", odd_address(1)).raw("to", odd_address(2)).finish()
}

test "an odd order can be parked or rejected under an automatic repair" {
  with_server(() => {
    desk = open_desk()
    _ = set_up_automatic(desk, "swapped", swap)
    parked = park(desk.mill, "acme", "3", odd_order(), "swapped")
    expect parked.status() == 201 and parked.text_at("status") == "parked"

    _ = park_and_release(desk, odd_order(), add_country)
    rejected = reject_lease(desk.mill, lease_one(desk.mill), "swapped")
    expect rejected.status() == 200 and rejected.text_at("status") == "parked"
  })
}

test "an odd order doesn't stop the others from being previewed or cleared" {
  with_server(() => {
    desk = open_desk()
    Desk { ann, mill, .. } = desk
    group = set_up_automatic(desk, "swapped", swap)
    repair = pause(ann, group)
    for n in 0..21 {
      _ = park(mill, "acme", "late {n}", if n == 10 { odd_order() } else { plain_order }, "swapped")
    }

    shown = preview(ann, group, swap)
    expect shown.status() == 201 and shown.int_at("passed") == 20
    expect shown.json_at("results.10.problems") == `[{"field":"","reason":"too_large"}]`
    cleared = clear_group(ann, group, repair)
    expect cleared.int_at("sent_back") == 20 and cleared.int_at("parked") == 1
  })
}
