// These tests run the real main on a simulated machine. Time is simulated, so waiting takes no
// time.
import tasks
import extra/tui
import server/scenarios {
  HostProcess, becomes_true, main_host, read_file, remove_file, run_command, start_command,
  write_file,
}
import ./testing/samples { pair, plan_of, rect }

const leave_full_screen = "\x1b[?1049l"

fn screen(app: HostProcess) -> Text {
  var pane = tui.Pane.new(80, 24, 0)
  _ = pane.push(app.terminal_output().bytes)
  pane.frame(0).text()
}

// Types the keys, and waits for the screen to show the text.
fn press(app: HostProcess, keys: Str, expected: Str) {
  app.type_text(keys)
  expect becomes_true(2s, () => screen(app).contains(expected))
}

fn start(arguments: Str = "plan.json") -> HostProcess {
  app = start_command(arguments, has_terminal: true)
  press(app, "", "Layer 1 of")
  app
}

fn quit(app: HostProcess) -> Int? {
  app.type_text("q")
  app.wait_for_exit(5s)
}

fn saved_count() -> Int {
  plan_file.decode(read_file("plan.json") else panic("no file")).carton_count()
}

// The cartons in the plan that the program printed on its way out.
fn printed_count(app: HostProcess) -> Int {
  printed = app.terminal_output().cut_text(leave_full_screen).1 else panic("still on the screen")
  line = printed.lines().first_where(line => line.contains(`"layers"`)) else panic("no plan")
  plan_file.decode(line[line.find('{') else 0..]).carton_count()
}

test "README.md's example goes from a carton to both sheets" with scenarios {
  scenarios.run(main, autostart: false, () => {
    app = start("beans.json")
    carton = ["380", "280", "220", "10"].map(number => "\x15{number}\t").join("")
    press(app, "e\t\t\t\t{carton}\t1500\rb", "Built 60 cartons in 6 layers.")
    expect screen(app).contains("Tied into one stack")
    press(app, "p", "Wrote packing-sheet.html")
    expect quit(app) == 0

    printed = run_command("beans.json --print").stdout
    expect printed.starts_with(
      "Packing sheet\n60 cartons in 6 layers, 1,470 mm high with pallet, 625 kg with pallet\n"
    )
    expect printed.contains("\nLayer 1: 10 cartons\n")
    expect printed.contains("\n7 held at 40, 590, 280 × 380\n")
    expect printed.ends_with("\nLayer 6: 10 cartons, same as layer 2\n")
  })
}

test "a plan opens as it was left" with scenarios {
  scenarios.run(main, autostart: false, () => {
    first = start()
    press(first, "fnm[", "►     1     -    10")
    left = screen(first)
    expect quit(first) == 0 and first.terminal_output().contains(leave_full_screen)
    expect screen(start()) == left
  })
}

test "looking at an empty plan makes no file" with scenarios {
  scenarios.run(main, autostart: false, () => {
    expect quit(start()) == 0 and read_file("plan.json") is none
  })
}

test "looking at a plan leaves its file to whatever else changes it" with scenarios {
  scenarios.run(main, autostart: false, () => {
    write_file("plan.json", plan_file.encode(plan_of([[rect(400, 0)]])))
    app = start()
    left = meddle(each(Meddling.all))
    expect quit(app) == 0 and read_file("plan.json") == left
  })
}

test "the plan is saved at Ctrl-C and at SIGTERM" with scenarios {
  scenarios.run(main, autostart: false, () => {
    interrupted = start()
    interrupted.type_text("f\x03")
    expect interrupted.wait_for_exit(5s) == 130 and saved_count() == 10

    stopped = start()
    press(stopped, "n", "20 cartons")
    stopped.signal(:term)
    expect stopped.wait_for_exit(10s) == 143 and saved_count() == 20
    expect stopped.terminal_output().contains(leave_full_screen)
  })
}

test "a change is saved within a second, with no quit" with scenarios {
  scenarios.run(main, autostart: false, () => {
    press(start(), "f", "10 cartons")
    _ = tasks.sleep(1s)
    expect saved_count() == 10
  })
}

test "a file that can't be read is left alone" with scenarios {
  scenarios.run(main, autostart: false, () => {
    write_file("plan.json", "shopping list")
    result = run_command("plan.json", has_terminal: true)
    expect result.exit_code == 1 and read_file("plan.json") == "shopping list"
  })
}

test "a file that's damaged while its plan is open is left alone, and the work is printed"
    with scenarios {
  scenarios.run(main, autostart: false, () => {
    app = start()
    press(app, "f", "10 cartons")
    _ = tasks.sleep(1s)
    saved = read_file("plan.json") else panic("no file")
    damaged: Text =
      each("shopping list", "", "{saved[..saved.size / 2]}", saved.replace(`"x":400`, `"x":399`))
    write_file("plan.json", damaged)
    press(app, "n", "Not saved: something else has changed the file")
    press(app, "p", "Wrote packing-sheet.html")
    expect quit(app) == 1 and read_file("plan.json") == damaged and printed_count(app) == 20
  })
}

test "a file that's removed after the last change is saved again on the way out" with scenarios {
  scenarios.run(main, autostart: false, () => {
    app = start()
    press(app, "fnm", "20 cartons")
    _ = tasks.sleep(1s)
    remove_file("plan.json")
    expect quit(app) == 0 and read_file("plan.json") is not none and saved_count() == 20
  })
}

test "a file that's replaced after the last change is left alone, and the work is printed"
    with scenarios {
  scenarios.run(main, autostart: false, () => {
    app = start()
    press(app, "fnm", "20 cartons")
    _ = tasks.sleep(1s)
    replacement: Text = each("", plan_file.encode(plan_of([[rect(0, 0)]])))
    write_file("plan.json", replacement)
    expect quit(app) == 1 and read_file("plan.json") == replacement and printed_count(app) == 20
  })
}

type Meddling = remove | cut_short | replace
type Event = add_layer | write_sheet | meddle(Meddling)
type Events = List<Event> where it.size <= 5

// Does something to the file behind the program's back, and returns what it then holds.
fn meddle(meddling: Meddling) -> Text? {
  match meddling {
    :remove => if read_file("plan.json") is not none { remove_file("plan.json") }
    :cut_short => write_file("plan.json", (read_file("plan.json") else "").first_bytes(100))
    :replace => write_file("plan.json", plan_file.encode(plan_of([[rect(0, 0)]])))
  }

  read_file("plan.json")
}

test "whatever happens to the file, the work ends up in it or printed" (events: Events)
    with scenarios {
  scenarios.run(main, autostart: false, () => {
    app = start()
    press(app, "f", "10 cartons")
    var count = 10, foreign: Text? = none
    for event in events {
      _ = tasks.sleep(1s)
      match event {
        :add_layer => {
          count += 10
          press(app, "n", "{count} cartons")
        }
        :write_sheet => press(app, "p", "Wrote packing-sheet.html")
        :meddle(meddling) => foreign = meddle(meddling)
      }
    }

    if foreign is none {
      expect quit(app) == 0 and read_file("plan.json") is not none and saved_count() == count
    } else {
      expect quit(app) == 1 and read_file("plan.json") == foreign and printed_count(app) == count
    }
  })
}

test "a plan whose cartons overlap is refused by layer, and left alone" with scenarios {
  scenarios.run(main, autostart: false, () => {
    plan = plan_of([[rect(0, 0)], pair])
    edited = plan_file.encode(plan).replace(`"x":400`, `"x":399`)
    write_file("plan.json", edited)
    result = run_command(each("plan.json", "plan.json --print"))
    expect result.exit_code == 1 and result.stderr.contains("cartons in layer 2 overlap")
    expect result.stdout.is_empty() and read_file("plan.json") == edited
  })
}

test "a full disk is reported until there's room again" with scenarios {
  scenarios.run(main, autostart: false, () => {
    app = start()
    main_host().edit_disk(disk => disk.free_bytes = 0)
    press(app, "f", "Not saved")
    main_host().edit_disk(disk => disk.free_bytes = 1_000_000)
    expect becomes_true(2s, () => not screen(app).contains("Not saved")) and saved_count() == 10
  })
}

test "a plan that's already saved needs no room on the way out" with scenarios {
  scenarios.run(main, autostart: false, () => {
    app = start()
    press(app, "f", "10 cartons")
    _ = tasks.sleep(1s)
    main_host().edit_disk(disk => disk.free_bytes = 0)
    expect quit(app) == 0 and saved_count() == 10
  })
}

test "of two copies that change one plan at once, one saves and the other prints its work"
    with scenarios {
  scenarios.run(main, autostart: false, () => {
    (full, single) = (start(), start())
    full.type_text("fq")
    single.type_text("aq")
    codes = (full.wait_for_exit(5s), single.wait_for_exit(5s))
    expect (codes == (0, 1) and saved_count() == 10) or (codes == (1, 0) and saved_count() == 1)
    loser = if saved_count() == 10 { single } else { full }
    expect loser.terminal_output().contains(`"layers":[[{`)
  })
}

test "it says so if there's no terminal" with scenarios {
  scenarios.run(main, autostart: false, () => {
    result = run_command("plan.json")
    expect result.exit_code == 1 and result.stderr.contains("can't use the terminal")
  })
}

test "p writes the sheet for the plan as it is now" with scenarios {
  scenarios.run(main, autostart: false, () => {
    press(start(), "fnmp", "Wrote packing-sheet.html")
    expect read_file("packing-sheet.html") is some(page) and page.contains("20 cartons in 2 layers")
    press(start("other.json --sheet other.html"), "ap", "Wrote other.html")
    expect read_file("other.html") is some(other) and other.contains("1 carton in 1 layer")
  })
}

test "the sheet never replaces the plan, and a failure to write it is shown" with scenarios {
  scenarios.run(main, autostart: false, () => {
    app = start("plan.json --sheet ./plan.json")
    press(app, "p", "no cartons to print")
    press(app, "fp", "the sheet would replace the plan")
    expect quit(app) == 0 and saved_count() == 10
    press(start("plan.json --sheet missing/sheet.html"), "p", "Not written")
  })
}

const not_a_sheet = "Not written: peas.json isn't a packing sheet."

test "p leaves another plan or a shopping list alone" with scenarios {
  scenarios.run(main, autostart: false, () => {
    contents: Text = each(plan_file.encode(plan_of([[rect(0, 0)]])), "eggs\nmilk\n")
    write_file("peas.json", contents)
    press(start("beans.json --sheet peas.json"), "fp", not_a_sheet)
    expect read_file("peas.json") == contents
  })
}

test "p leaves a folder alone" with scenarios {
  scenarios.run(main, autostart: false, () => {
    write_file("out/notes.txt", "eggs")
    press(start("plan.json --sheet out"), "fp", "Not written: out isn't a packing sheet.")
    main_host().edit_disk(disk => {
      expect disk.files.count((path, _) => path.contains("out/")) == 1
    })

    expect read_file("out/notes.txt") == "eggs"
  })
}

// The first version of the program wrote this. Don't bring it up to date.
const earlier_sheet: Str = embed "earlier_sheet.html"

test "p replaces an empty file, an earlier version's sheet and its own" with scenarios {
  scenarios.run(main, autostart: false, () => {
    if each<Str?>(none, "", earlier_sheet) is some(contents) { write_file("peas.json", contents) }
    app = start("beans.json --sheet peas.json")
    for (key, totals) in [("f", "10 cartons in 1 layer"), ("n", "20 cartons in 2 layers")] {
      press(app, key, totals)
      press(app, "p", "Wrote peas.json")
      expect read_file("peas.json") is some(page) and page.contains(totals)
    }
  })
}

type Writing = Text where it.size > 0

test "p destroys nothing that it didn't write, however like a sheet it is" (
  writing: Writing,
  cut: u16,
) with scenarios {
  scenarios.run(main, autostart: false, () => {
    (head, _) = earlier_sheet.cut_text("<h1>")
    contents: Text = each(
      writing,
      "{writing}{earlier_sheet}",
      "{earlier_sheet}{writing}",
      "{earlier_sheet}{writing}{earlier_sheet}",
      "{head}<h1>Packing sheet</h1>{writing}</html>\n",
      "{earlier_sheet.first_bytes(1 + cut % (earlier_sheet.size - 1))}",
    )

    write_file("peas.json", contents)
    press(start("beans.json --sheet peas.json"), "fp", not_a_sheet)
    expect read_file("peas.json") == contents
  })
}

test "a plan that another copy saves at the same moment isn't lost to the sheet" with scenarios {
  scenarios.run(main, autostart: false, () => {
    (beans, peas) = (start("beans.json --sheet plan.json"), start())
    press(beans, "f", "10 cartons")
    _ = tasks.sleep(1s)
    for (app, keys) in each([(beans, "pq"), (peas, "aq")], [(peas, "aq"), (beans, "pq")]) {
      app.type_text(keys)
    }

    expect beans.wait_for_exit(5s) == 0
    code = peas.wait_for_exit(5s)
    expect (code == 0 and saved_count() == 1) or (code == 1 and printed_count(peas) == 1)
  })
}

test "--print needs no terminal, but does need a plan" with scenarios {
  scenarios.run(main, autostart: false, () => {
    missing = run_command("plan.json --print")
    expect missing.exit_code == 1 and missing.stderr.contains("no such file")

    app = start()
    press(app, "fnm", "20 cartons")
    expect quit(app) == 0
    printed = run_command("plan.json --print")
    expect printed.exit_code == 0 and printed.stdout.contains("Layer 2: 10 cartons")
    expect run_command("plan.json --print --sheet sheet.html").exit_code == 2
  })
}

test "nine columns that overlap by 1 mm are reported on the screen and both sheets" with scenarios {
  scenarios.run(main, autostart: false, () => {
    app = start()
    press(app, "e\t\t\t\t\x15395\t\x15325\r", "carton 395 × 325")
    press(app, "fnrnnnp", "Wrote packing-sheet.html")
    shown = screen(app)
    expect quit(app) == 0
    page = read_file("packing-sheet.html") else panic("no sheet")
    printed = run_command("plan.json --print").stdout

    for output in [shown, page, printed] {
      expect output.contains("9 unconnected towers") and output.contains("4 unbridged splits")
      expect output.contains("45 in loose columns") and not output.contains("under 75%")
    }

    for sheet in [page, printed] {
      expect sheet.contains("Split 402 to 403 mm from the left, top to bottom")
      expect sheet.contains("Split 797 to 798 mm from the left, top to bottom")
      expect sheet.contains("Split 337 to 338 mm from the back, top to bottom")
      expect sheet.contains("Split 662 to 663 mm from the back, top to bottom")
    }

    // Each split is drawn: in one layer on the screen, and in each picture on the sheets.
    expect shown.count("▲") == 2 and shown.count("◄") == 2
    expect printed.count("▲") == 4 and printed.count("◄") == 4
    expect page.count("<line ") == 8
  })
}

test "limits and their warnings are the same after opening the plan again, and on both sheets"
    with scenarios {
  scenarios.run(main, autostart: false, () => {
    first = start()
    press(first, "fnmnn[[[e{"\t".repeat(9)}1100\t352.5\t20\r", "10 overloaded")
    left = screen(first)
    expect quit(first) == 0

    second = start()
    expect screen(second) == left
    press(second, "p", "Wrote packing-sheet.html")
    page = read_file("packing-sheet.html") else panic("no sheet")
    for sheet in [page, run_command("plan.json --print").stdout] {
      expect ["50 mm too high", "12.5 kg too heavy", "10 overloaded"].all(
        line => sheet.contains(line)
      )
      expect ["Height limit 1,100 mm", "Weight limit 352.5 kg", "Load limit 20 kg"].all(
        line => sheet.contains(line)
      )
    }
  })
}
