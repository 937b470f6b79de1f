// The form behind `e`, as it's used on the screen.
import extra/term_ui as ui
import ../editor { Editor }
import ../plan { Limits, Plan, Setup }
import ../setup_form { Field }
import ../view { App }
import ../testing/driver {
  after_keys, clear, entering, escape, limiting, page_down, page_up, render, right, screen_after,
}

test "the chosen share decides which cartons get a !" {
  overhanging = "an{right}"
  expect not screen_after(overhanging).contains("! 87%")
  screen = screen_after("{overhanging}{entering(:min_support, "90")}\r")
  expect screen.contains("1 under 90% support") and screen.contains("! 87%")
}

test "applying the form keeps the selection, unless it empties the pallet" {
  picked = "fnmn[\t\t"
  change = each(entering(:carton_weight, "9"), entering(:carton_width, "390"))
  kept = screen_after("{picked}{change}\r{each("", "u", "uU")}")
  expect kept.starts_with("Layer 2 of 3") and kept.contains("Carton 3 is")

  emptied = after_keys("{picked}{entering(:carton_width, "450")}\r\r").app.editor.now
  expect emptied.plan.carton_count() == 0 and emptied.level == 0 and emptied.selected == 0
}

test "limits move no carton, and can be undone and redone" {
  before = after_keys("fnm").app.editor.now.plan.value
  typed = "fnm{limiting("600", "100.5", "2")}"
  limited = after_keys("{typed}{each("", "uU")}").app.editor.now.plan.value
  expect limited.setup.limits == Limits { height: 600, weight: 100_500, load: 2000 }
  expect limited.layers == before.layers
  expect after_keys("{typed}{each("u", limiting(""))}").app.editor.now.plan.value == before
}

test "a bad entry keeps the form open, and Esc leaves the plan alone" {
  typed = "f{entering(:carton_weight, "heavy")}\r"
  expect screen_after(typed).contains("Carton weight must be")
  expect screen_after(typed + escape) == screen_after("f")
}

test "the arrows move between the form's fields, even while those scroll" {
  size = (80, each(8, 11, 24))
  typed = "e{clear}x\r{clear}1200{"\x1b[B".repeat(8)}{clear}90\x1b[A{clear}9\r"
  expect after_keys(typed, size).app.editor.now.plan.setup
    == Setup { carton_grams: 9000, min_support: 90 }
}

test "a size that doesn't fit empties the pallet only after a warning, and can be undone" {
  typed = "fnm{entering(:carton_width, "450")}\r"
  expect screen_after(typed).contains("wouldn't fit") and screen_after(typed).contains("20 cartons")
  expect screen_after("{typed}\x7f1\r").contains("wouldn't fit")
  emptied = screen_after("{typed}\r")
  expect emptied.contains("The pallet is empty") and emptied.contains("carton 450 × 300")
  expect screen_after("{typed}\ru") == screen_after("fnm")
}

test "a warning that another message has replaced is given again" {
  mistyped = "fnm{entering(:carton_width, "450")}\rx\r"
  expect screen_after(mistyped).contains("Carton length must be")
  corrected = screen_after("{mistyped}\x7f\r")
  expect corrected.contains("20 cartons") and corrected.contains("wouldn't fit")
}

table Length | typed: Str {
  too_long   | "450"
  far_longer | "600"
  mistyped   | "45o"
  too_large  | "2000"
}

test "Enter empties the pallet only while the form warns of it, for those sizes" {
  var typed = "f{entering(:carton_width, "")}", previous: Length? = none
  for _ in 0..3 {
    length = each(Length.all)
    typed.add("{clear}{length.typed}")
    is_warned = previous == length and screen_after(typed).contains("again to empty the pallet")
    typed.add("\r")
    expect after_keys(typed).app.editor.now.plan.carton_count() == if is_warned { 0 } else { 10 }
    if is_warned { return }
    previous = length
  }
}

// What's written inside the form, without the spaces and line breaks that depend on its width.
fn form_text(screen: Str) -> Text {
  rows = screen.lines().map(line => line.char_list())
  top = rows.first_where(row => row.has('╭')) else return ""
  (left, right_edge) = (top.find('╭') else 0, top.find('╮') else return "")
  rows
    .flat_map(row => copy row[min(left + 1, row.size)..min(right_edge, row.size)])
    .map(char => "{char}")
    .join("")
    .replace(" ", "")
}

fn shows_whole_warning(screen: Str) -> Bool {
  warning = "The cartons wouldn't fit where they are. Press Enter again to empty the pallet."
  form_text(screen).contains(warning.replace(" ", ""))
}

test "the form's warning is whole at 11 and 12 rows, and the next Enter empties the pallet" {
  typed = "fnm{entering(:carton_width, "450")}\r"
  size = (80, each(11, 12))
  expect shows_whole_warning(after_keys(typed, size).screen)
  expect after_keys("{typed}\r", size).app.editor.now.plan.carton_count() == 0
}

test "Enter doesn't empty the pallet on a screen that's too small for the warning" {
  typed = "fnm{entering(:carton_width, "450")}\r\r\r"
  expect after_keys(typed, each((80, 3), (12, 11))).app.editor.now.plan.carton_count() == 20
}

test "from 11 rows up, the form shows its whole message and the field that has the focus" {
  field = each(Field.all)
  size = (80, each(11..=14))
  mistyped = form_text(after_keys("f{entering(field, "x")}\r", size).screen)
  expect mistyped.contains("{field.title}x{field.unit}".replace(" ", ""))
  expect mistyped.contains("awholenumber.") or mistyped.contains("tothegram.")

  tabs = "\t".repeat((Int(field) - Int(Field.carton_width)).floor_mod(Field.all.size))
  warned = after_keys("f{entering(:carton_width, "450")}{tabs}\r", size).screen
  expect shows_whole_warning(warned) and warned.contains(field.title)
}

type FormColumns = Int where 0 <= it <= 90
type FormRows = Int where 0 <= it <= 18
type FormEvent = enter | tab | page_up | page_down | resize(FormColumns, FormRows)
type FormEvents = List<FormEvent> where it.size <= 6

table FormEvent.keys(self) -> Str {
  :enter        => "\r"
  :tab          => "\t"
  :page_up      => page_up
  :page_down    => page_down
  :resize(_, _) => ""
}

test "at any size, Enter empties the pallet only under the whole warning" (
  columns: FormColumns,
  rows: FormRows,
  events: FormEvents,
) {
  var app = App { editor: Editor.new(Plan.new(Setup {})) }
  var session = ui.Session.new((columns, rows))
  session.send_keys("f{entering(:carton_width, "450")}\r", uses_alt: false)
  var screen = render(edit session, edit app)
  for event in events + [:enter] {
    is_warned = shows_whole_warning(screen)
    if event is :resize(width, height) { session.resize((width, height)) }
    session.send_keys(event.keys(), uses_alt: false)
    screen = render(edit session, edit app)
    is_emptied = event is :enter and is_warned
    expect app.editor.now.plan.carton_count() == if is_emptied { 0 } else { 10 }
    if is_emptied { return }
  }
}
