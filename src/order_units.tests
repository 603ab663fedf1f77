// Repairs of orders that state one unit for themselves and their parcels.
import ./sample_rules { convert, in_each, repaired }

const order = `{"weight":30,"unit":"lb","parcels":[{"weight":10},{"weight":20}]}`
const total_rule = convert("/weight", "lb", "kg")
const own_unit_rule = in_each("/parcels", total_rule)

// ## Rules that look for a parcel's own unit

test "parcels with no unit can't be left in pounds under an order in kilograms" {
  rules = each([total_rule, own_unit_rule], [own_unit_rule, total_rule])
  expect repaired(order, rules) == "/unit: mixed_units"
}

test "parcels that have their own units go by those" {
  body = `{"weight":30,"unit":"lb","parcels":[{"weight":10,"unit":"lb"},{"weight":9,"unit":"kg"}]}`
  expect repaired(body, each([total_rule, own_unit_rule], [own_unit_rule, total_rule]))
    == `{"weight":13.608,"unit":"kg","parcels":[{"weight":4.536,"unit":"kg"},{"weight":9,"unit":"kg"}]}`
}
