import system { FakeDisk }
import ./testing/generators { Pile, scattered_plan }
import ./testing/samples { plan_of, rect }

const written = `{"pallet":{"length_mm":1200,"width_mm":1000,"height_mm":150,"grams":25000},`
  + `"carton":{"length_mm":400,"width_mm":300,"height_mm":250,"grams":8500},`
  + `"min_support_percent":75,"layers":[[{"x":0,"y":0,"turned":false},{"x":400,"y":50,"turned":true}],[]]}`

test "the file's format doesn't change" {
  plan = plan_of([[rect(0, 0), rect(400, 50, 300, 400)], []])
  expect encode(plan).trim_end() == written and decode(written) == plan
}

test "limits are written only if they're set, and one that's out of range is refused" {
  fields = `"height_limit_mm":1100,"weight_limit_grams":352500,"load_limit_grams":20000,`
  limited = written.replace(`"layers"`, fields + `"layers"`)
  expect decode(written).setup.limits == Limits {}
  expect decode(limited).setup.limits == Limits { height: 1100, weight: 352_500, load: 20_000 }
  expect encode(decode(limited)).trim_end() == limited
  expect decode(limited.replace("1100", each("0", "10001"))) fails json.Error { .. }
}

test "cartons and measurements read back as they were written" (pile: Pile, setup: Setup) {
  for plan in [scattered_plan(pile), Plan.new(setup)] { expect decode(encode(plan)) == plan }
}

test "a file whose cartons overlap or hang over is refused" {
  expect decode(
    written.replace(`"x":400`, each(`"x":399`, `"x":901`))
  ) fails Problem.cartons_collide(0)
}

test "a file with a bad number, an unknown field or no layer is refused" {
  source = each(
    written.replace("8500", "0"),
    written.replace(`"x":400`, `"x":-1`),
    written.replace(`"layers"`, `"note":"fragile","layers"`),
    written.cut_text(`"layers"`).0 + `"layers":[]}`,
    "\{}",
    "",
  )
  expect decode(source) fails json.Error { .. }
}

fn plan_with(count: Int) -> Frozen<Plan> {
  Frozen.of(plan_of([List.filled_by(count, at => rect(400 * at, 0))]))
}

test "a power cut leaves the old plan or the new one"
    with Fs, Disk, FileInfo, FileControl = FakeDisk.new() {
  var file = load("plan.json")
  file.save("plan.json", plan_with(1))
  Disk.power_loss_after = each(0..10)
  file.save("plan.json", plan_with(2)) catch _ {}
  Disk.restart(each(0..10))
  kept = load("plan.json").plan
  expect kept == plan_with(2) or (kept == plan_with(1) and not file.holds(plan_with(2)))
}

test "a save that failed at any point doesn't block the next"
    with Fs, Disk, FileInfo, FileControl = FakeDisk.new() {
  var file = load("plan.json")
  file.save("plan.json", plan_with(1))
  Fs.failing_changes = [each(0..8)]
  file.save("plan.json", plan_with(2)) catch io.Error(_) {}
  Fs.failing_changes = []
  wanted = plan_with(each(1, 2, 3))
  file.save("plan.json", wanted)
  expect load("plan.json").plan == wanted
}
