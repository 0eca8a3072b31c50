import ./fixtures { plan_json }

expect parse(plan_json).sample_names() == ["A1", "A2", "B1", "B2"]

test "a name can't be used twice" {
  expect parse(plan_json.replace("B2", "A1")) fails RepeatedName { name: "A1" }
  expect parse(plan_json.replace("B2", "time")) fails RepeatedName { name: "time" }
  expect parse(plan_json.replace("Tin", "Lead")) fails RepeatedName { name: "Lead" }
}

test "a plan that makes no sense is refused" {
  (right, wrong) = each(
    ("125", "-40"),
    ("120", "0"),
    (": 3,", ": 0,"),
    ("1.2", "-1.2"),
    (`"A1"`, `" "`),
    (`["A1", "A2"]`, "[]"),
    (`"name": "Trial"`, `"name": "Trial", "colour": 1`),
  )
  expect parse(plan_json.replace(right, wrong)) fails json.Error { .. }
}

// Why a plan is refused, if this text is added after `setting`.
fn refusal(setting: Str, added: Str) -> Text? {
  _ = parse(plan_json.replace(setting, "{setting}, {added}")) catch e { return "{e}" }
  none
}

test "a rise is a whole percentage from 1 to 1000, or is refused by name" {
  expect refusal("1.2", `"max_rise_percent": ` + each("1", "1000")) is none
  wrong = each("0", "1001", "20.5", "-20", `"20"`, "null")
  expect refusal("1.2", `"max_rise_percent": ` + wrong) is some(reason)
    and reason.contains("max_rise_percent")
}
