import ./fixtures { plan_json }
import ./plan

test "a name can't break the table, or run as a formula" {
  odd = plan.parse(plan_json.replace("Lead", "Sn, 37 µm").replace("A1", "=1+1"))
  text = to_csv(Board.new(odd, []))
  expect text.starts_with("\u{feff}sample,")
  expect csv.rows(text, ',')[1] == ["'=1+1", "Sn, 37 µm", "0", "running", "0", "", "0", "", ""]
}
