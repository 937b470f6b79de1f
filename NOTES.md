# Notes

## Rules that must always hold
1. Cartons in a layer never overlap, and never leave the pallet.
2. Any carton with less than the chosen share of its base supported is marked !, and no other is.
3. Any overloaded carton is marked #, and no other is. A carton whose true load is at or under the
   limit is never overloaded, and one that's a gram or more beyond it always is.
4. The weight reaching the pallet equals the sum of the cartons.
5. The screen and both sheets always report a stack that's over a limit, that tips by README.md's
   rule, or that separates into unconnected towers. That includes columns joined only by strips of
   10 mm or less. "Tied into one stack" is never shown if the layers from any one upward part into
   two or more towers, each at least two layers high.
6. No split from top to bottom is missed, and none that's reported is bridged by more than 10 mm.
7. From either sheet alone, a packer can put every carton in its place to the millimetre, the right
   way round. A drawn layer gives each carton's number, role, place, size and marks. A repeat gives
   its own marks, and names a drawn layer with cartons in the same places. The count, height and
   weight are those of the whole stack. On the HTML sheet, all of that prints at 7 pt or more on A4
   with 10 mm margins, going by the sheet's own sizes.
8. A plan opens as it was left, and a file that can't be read is never overwritten.
9. Writing the sheet never destroys anything but an earlier sheet.
10. A stack that `b` builds has no warning, and `b` never replaces a stack that has no warning with
    one that has fewer cartons.

## Other rules

### Settings
- A plan has one size and weight of carton, so that every layer is level. Layers aren't limited.
- Lengths are whole millimetres, and weights whole grams. A pallet's or a carton's sides are 50 to
  2,500 mm, its height is 1 to 2,500 mm, and its weight is 1 g to 1,000 kg.
- The share of support is 1 to 100%, and starts at 75%. Exactly that share is enough.
- The height limit is 1 to 10,000 mm, and the weight and load limits are 1 g to 100,000 kg. They start
  blank, are saved, and can be undone. Exactly at a limit is within it, and an empty pallet can be
  over one by itself.

### What's worked out
- Only the layer directly below gives support, and percentages are shown rounded down. A carton with
  nothing under it is always marked !, and gives its weight straight to the pallet. Crushing isn't
  modelled.
- A load is rounded to the nearest gram just once, however many layers there are. Within a tenth of a
  gram of halfway, it may go either way. That one number is shown, and decides the # and what `b` may
  build, so the loads that are shown needn't add up to the gram.
- The pallet doesn't join towers, so a single layer is as many towers as it has cartons. Towers
  higher up are given for the lowest such layer only.
- A split is reported if it runs from top to bottom, or if it runs from the top and has cartons on
  both sides even without its lowest layer. Under cartons in mid-air, that lowest layer may be empty,
  or have cartons on one side only. It's measured between each side's furthest edge over all the
  layers that it parts, and its place is those two edges, the smaller first, or one number if they're
  equal. It's drawn only in those layers, so if they're all repeats, a sheet only warns of it.
- The warnings come in this order: towers, too high, too heavy, overloaded, tipping, support, splits,
  loose.
- Empty layers on top aren't counted or printed, and one lower down is.

### Editing
- A sliding carton stops at the first thing it meets. A turning one shifts to the nearest free place
  that overlaps where it stood, or stays put.
- A new layer is a copy of the one two below it, and the second layer is a copy of the first.
- `f` offers rows that lie one way and then the other, and pinwheels, which have a block of cartons in
  each corner. The fullest comes first, and among equals, rows before pinwheels. It offers each
  pinwheel whose outline is short of the pallet, both ways, by less than the carton's shorter side,
  however large its hole is. Square cartons have none.
- Going to another layer picks its first carton. `]` on the top layer and `[` on the bottom one keep
  the selection, and so does applying the form, unless that empties the pallet.
- Undo shows the layer and the carton that were shown just before the change, and redo shows those
  that the change first showed. Every step is kept in memory until the program ends.
- With new sizes, each carton keeps its back left corner, and stays turned unless it was square. If
  they no longer fit, the form says so, and Enter under that warning empties the pallet. On a short
  screen the fields scroll, so that the warning stays whole. If the screen is too small even for that
  (under 5 rows at 80 columns), Enter doesn't empty the pallet.

### Building with `b`
- If `b` finds no stack, it says "Found no tied stack within the limits.", whatever is on the pallet.
  Then, as when it keeps a fuller stack, it changes nothing and adds no step to undo. Otherwise it
  shows carton 1 of layer 1, and is a step to undo even if it built the stack that was already there,
  which no other key is when it changes nothing.
- `b` tries the fullest patterns first, and stops after a fixed amount of work, so the same settings
  always give the same stack. A closed path is tried however many cartons it has.
- "Untied, 48 would fit." counts 1 to 50 whole layers, and is said only if that's more than `b` built.
- A closed path runs through squares, with one carton to each pair, and starts one square later on
  every second layer. A square's side is the carton's shorter side or half its longer one rounded up,
  whichever is more. There are as many as fit, at least two each way, centred with any odd millimetre
  at the right or the front. The path winds from the back to the front and returns along the left. If
  both counts are odd, it leaves out the front left square.
- A carton that doesn't fill its two squares has a little less support where the path turns, and the
  loads are slightly uneven. So under a tight limit, another path might allow more layers.

### The screen and the sheets
- A carton with either mark is red. The screen's table has its # column, and the HTML sheet explains
  the #, only while there's a load limit. Both sheets give the limits that are set.
- Very small cartons may run together on the screen and share or hide a mark, as those of 50 × 50 mm
  do at 80 × 24. The counts beside the picture stay exact.
- At 80 columns the selected carton's support and load always show. If the list of cartons under it
  doesn't fit, it gives way to a count, as in "It rests on 24 cartons".
- The text sheet lists the cartons under each picture. It says "Some are too small to number" only if
  the picture has no room for a carton's number and marks.
- The HTML sheet has two layers side by side if labels of 7 pt fit their cartons. Otherwise each
  picture takes the page's width, up to 25 cm high. If they still don't fit, the cartons are listed,
  and the picture has just each ! and #, and the numbers if there's room.
- A repeat is the "same as" the lowest layer with cartons in the same places, however they're numbered,
  and even if it's empty. It has no list of all its cartons. If it or that layer has a mark, its own
  marks are given under its heading, with the numbers from that layer's picture. If every carton is
  marked, the commonest mark is said once, and only the cartons with another are listed. On the text
  sheet, no blank line parts repeats that follow one another.

### Files
- The plan is saved about half a second after a change, and on the way out. No file is made until
  the first change.
- A plan that something else has changed isn't overwritten. A session that has saved a change looks
  at the file again on the way out. It makes a missing file again, and counts one that holds anything
  else, even a later plan, as a failed save. If the last save fails, the plan is printed to standard
  output, and the exit code is 1. So that work is lost if the terminal has been closed.
- `p` replaces an empty file, or a sheet from any version, without asking. That includes another
  plan's sheet, since a sheet doesn't name its plan, and one with notes added in the middle. Of
  anything else, including a sheet that's cut short or has writing before or after it, a folder, a
  pipe or a device, it says that it "isn't a packing sheet". The open plan has a refusal of its own,
  and so has an empty pallet.
