fn reported(code: Label, field: Label? = none, detail: Detail? = none) -> WorkerError {
  WorkerError { code, field, detail }
}

test "a fault ignores details, order and repeats" {
  first = [reported("missing", "zip"), reported("missing"), reported("bad_unit", "unit", "got lb")]
  second = [first[1], reported("bad_unit", "unit", "got oz"), first[0], first[1]]
  expect fault_of(first) == fault_of(second) and fault_of(second).size == 3
}

test "another code, another field or one more error is another fault" {
  fault = fault_of([reported("missing", "zip")])
  expect fault != fault_of([reported("invalid", "zip")])
  expect fault != fault_of([reported("missing", "city")])
  expect fault != fault_of([reported("missing", "zip"), reported("missing", "city")])
}
