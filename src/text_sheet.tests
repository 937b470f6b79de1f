import ./analysis { analyse }
import ./samples { plan_of, rect }

test "the text has the totals, the warnings and a picture of each layer" {
  plan = plan_of([[rect(0, 0), rect(400, 0)], [rect(0, 100)], []])
  lines = text(plan, analyse(plan)).lines()
  expect lines[1] == "3 cartons in 2 layers, 650 mm high with pallet, 50.5 kg with pallet"
  expect lines.has("WARNING: 2 unconnected towers")
    and lines.count(line => line.contains("! 66%")) == 1
  expect lines.filter(line => line.ends_with(" cartons") or line.ends_with(" carton"))
    == ["Layer 1: 2 cartons", "Layer 2: 1 carton"]
  expect lines.all(line => line.char_count() <= 80)
}
