import ./fixtures { plan_json }

expect parse(plan_json).sample_names() == ["A1", "A2", "B1", "B2"]

test "a name can't be used twice" {
  expect parse(plan_json.replace("B2", "A1")) fails RepeatedName { name: "A1" }
  expect parse(plan_json.replace("B2", "time")) fails RepeatedName { name: "time" }
  expect parse(plan_json.replace("Tin", "Lead")) fails RepeatedName { name: "Lead" }
}

test "a plan that makes no sense is refused" {
  (right, wrong) = each(
    ("125", "-40"),
    ("120", "0"),
    (": 3,", ": 0,"),
    ("1.2", "-1.2"),
    (`"A1"`, `" "`),
    (`["A1", "A2"]`, "[]"),
    (`"name": "Trial"`, `"name": "Trial", "colour": 1`),
  )
  expect parse(plan_json.replace(right, wrong)) fails json.Error { .. }
}
