import ./fixtures { plan_json }

expect parse(plan_json).sample_names() == ["A1", "A2", "B1", "B2"]

test "a name can't be used twice" {
  expect parse(plan_json.replace("B2", "A1")) fails RepeatedName { name: "A1" }
  expect parse(plan_json.replace("B2", "time")) fails RepeatedName { name: "time" }
  expect parse(plan_json.replace("Tin", "Lead")) fails RepeatedName { name: "Lead" }
}

test "a plan that makes no sense is refused" {
  (right, wrong) = each(
    ("125", "-40"),
    ("120", "0"),
    (": 3,", ": 0,"),
    ("1.2", "-1.2"),
    (`"A1"`, `" "`),
    (`["A1", "A2"]`, "[]"),
    (`"name": "Trial"`, `"name": "Trial", "colour": 1`),
  )
  expect parse(plan_json.replace(right, wrong)) fails json.Error { .. }
}

// Why a plan is refused, if this text is added after `setting`.
fn refusal(setting: Str, added: Str) -> Text? {
  _ = parse(plan_json.replace(setting, "{setting}, {added}")) catch e { return "{e}" }
  none
}

test "a rise is a whole percentage from 1 to 1000, or is refused by name" {
  expect refusal("1.2", `"max_rise_percent": ` + each("1", "1000")) is none
  wrong = each("0", "1001", "20.5", "-20", `"20"`, "null")
  expect refusal("1.2", `"max_rise_percent": ` + wrong) is some(reason)
    and reason.contains("max_rise_percent")
}

test "intermittent takes two whole numbers, and a wrong one is refused by name" {
  expect refusal(`"Trial"`, `"intermittent": {"events": 2, "within_cycles": 1}`) is none
  (wrong, name) = each(
    (`{"events": 1, "within_cycles": 10}`, "intermittent.events"),
    (`{"events": 2.5, "within_cycles": 10}`, "intermittent.events"),
    (`{"events": 3, "within_cycles": 0}`, "intermittent.within_cycles"),
    (`{"events": 3}`, "within_cycles"),
    (`{"within_cycles": 10}`, "events"),
    (`{"events": 3, "within_cycles": 10, "within": 1}`, "within"),
    ("true", "intermittent"),
    ("null", "intermittent"),
  )
  expect refusal(`"Trial"`, `"intermittent": ` + wrong) is some(reason) and reason.contains(name)
}

test "b_life takes a whole percentage and a shape, and a wrong one is refused by name" {
  right = each(`1, "shape": 1}`, `99, "shape": 20}`, `63, "shape": 2.5}`)
  expect refusal(`"Trial"`, `"b_life": {"percent": ` + right) is none
  (wrong, name) = each(
    (`{"percent": 0, "shape": 3}`, "b_life.percent"),
    (`{"percent": 100, "shape": 3}`, "b_life.percent"),
    (`{"percent": 63.2, "shape": 3}`, "b_life.percent"),
    (`{"percent": 63, "shape": 0.5}`, "b_life.shape"),
    (`{"percent": 63, "shape": 21}`, "b_life.shape"),
    (`{"percent": 63, "shape": "NaN"}`, "b_life.shape"),
    (`{"percent": 63}`, "shape"),
    (`{"shape": 3}`, "percent"),
    (`{"percent": 63, "shape": 3, "slope": 3}`, "b_life"),
    ("63", "b_life"),
    ("null", "b_life"),
  )
  expect refusal(`"Trial"`, `"b_life": ` + wrong) is some(reason) and reason.contains(name)
}
