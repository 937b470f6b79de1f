# Notes

## Open questions about the spec
- The ticket on repeats doesn't say what becomes of a repeat's ! and #, which needn't be those of the
  layer that's drawn. Rules 2 and 11 still hold, so they're given in words under its heading. Is that
  worth the paper? A stack with no marks gets no such lines.
- If `b` finds no stack at all, and the present one has no warning, it changes nothing and still says
  "Found no tied stack within the limits.", since there's no fullest stack to name. Should it say
  "Kept your 99 cartons." then too?

## Rules that must always hold
1. Cartons in a layer never overlap, and never leave the pallet.
2. Any carton with less than the chosen share of its base supported is marked !, and no other is.
3. The weight reaching the pallet equals the sum of the cartons.
4. A stack that separates into unconnected towers is always reported, on the screen and both sheets.
   That includes columns joined only by strips of 10 mm or less. "Tied into one stack" is never shown
   if the layers from any one upward part into two or more towers, each at least two layers high.
5. No split from top to bottom is missed, and none that's reported is bridged by more than 10 mm.
6. From either sheet alone, a packer can put every carton of every layer in its place to the
   millimetre, the right way round: a layer gives each carton's place and size, or names one that
   does, with cartons in the same places. The count, height and weight are those of the whole stack.
7. A plan opens as I left it, and a file that can't be read is never overwritten.
8. Writing the sheet never destroys anything but an earlier sheet.
9. Every carton's number, role, place, size and mark can be read on the printed sheet: they're 7 pt
   or more on A4 with 10 mm margins, going by the sheet's own sizes. A repeat does without its own
   numbers and roles, but not its marks.
10. A stack that `b` builds has no warning, so it's tied, supported, within every limit, and doesn't tip.
11. Any stack over a limit is reported, on the screen and both sheets, and exactly the overloaded
    cartons are marked #.
12. A carton whose true load is at or under the limit is never overloaded, and one that's a gram or
    more beyond it always is.
13. A stack that tips by README.md's rule is always reported, on the screen and both sheets.
14. `b` never replaces a stack that has no warning with one that has fewer cartons.

## Other rules
- A plan has one size and weight of carton, so that every layer is level.
- Lengths are whole millimetres, and weights whole grams. A pallet's or a carton's sides are 50 to
  2,500 mm, its height is 1 to 2,500 mm, and its weight is 1 g to 1,000 kg. Layers aren't limited.
- The share of support is 1 to 100%, and starts at 75%. Exactly that share is enough. Only the layer
  directly below gives support, and percentages are shown rounded down.
- A carton shares its weight and its load among those under it by area of contact, even if the
  stack tips. Crushing isn't modelled.
- The height limit is 1 to 10,000 mm, and the weight and load limits are 1 g to 100,000 kg. Blank
  means no limit, as in a new plan or an earlier version's. They're saved, and can be undone.
- Exactly at a limit is within it. An empty pallet that's over a limit by itself gets the warning too.
- The warnings come in this order: towers, too high, too heavy, overloaded, tipping, support, splits,
  loose.
- A carton with either mark is red. The screen's table has its # column, and the HTML sheet explains
  the #, only while there's a load limit. Both sheets give the limits that are set.
- `f` offers the fullest pattern first, and among equals, rows before pinwheels. It offers each
  pinwheel whose outline is short of the pallet, both ways, by less than the carton's shorter side,
  however large its hole is. Square cartons have none.
- `b` needs a height limit. If it finds nothing, or keeps a fuller stack, it changes nothing and adds
  no step to undo. Otherwise it shows carton 1 of layer 1, and is a step to undo even if it built the
  stack that was already there, which no other key is when it changes nothing. The same settings
  always give the same stack.
- For a closed path, a carton's length is its longer side, whichever way round it's entered. The path
  winds from the back to the front and returns along the left, and the square that's left out is the
  front left one. Where centring leaves an odd millimetre, the spare one is at the right or the front.
- A carton that doesn't fill its two squares exactly has a little less support where the path turns,
  and the loads are slightly uneven. So under a tight limit, another path might allow more layers.
- "Untied, 48 would fit." counts 1 to 50 whole layers of `f`'s first pattern, stacked straight within
  the three limits. It's said only if that's more than `b` built.
- A carton with nothing under it is always marked, and gives its weight straight to the pallet.
- The pallet doesn't join towers, so a single layer is as many towers as it has cartons.
- A split is a straight plane right across the stack, with cartons on both sides. It's reported if it
  runs from top to bottom, or parts two or more layers at the top. A crooked one shows only as
  towers, whether of the whole stack or from some layer up.
- A split parts two layers if it has cartons on both sides even without its lowest layer. Under
  cartons in mid-air, that lowest layer may be empty, or have cartons on one side only.
- The total height and weight include the pallet. Empty layers on top aren't counted or printed, and
  one lower down is.
- The text sheet lists a drawn layer's cartons under its picture, each with its role, place, size and
  any mark. It says "Some are too small to number" only if the picture has no room for one's number
  and marks.
- The HTML sheet asks for 10 mm margins, and has two layers side by side if labels of 7 pt fit
  their cartons. Otherwise each picture takes the page's width, up to 25 cm high. If they still don't
  fit, each drawn layer's cartons are listed under it, and its picture has just each ! and #, and the
  numbers if there's room.
- On the sheets, a repeat is the "same as" the lowest layer with cartons in the same places, however
  they're numbered, even if it's empty. It has its heading, but no picture or whole list. On the text
  sheet, no blank line parts repeats that follow one another, even if they have marks.
- If every carton of a repeat is marked, the commonest mark is said once, and only the cartons with
  another are listed.
- A split is drawn only in the pictures of layers that it parts. If those are all repeats, only the
  warnings give it.
- A new layer repeats the one two below it, and the second layer starts as a copy of the first.
- A sliding carton stops at the first thing it meets. A turning one shifts to the nearest free place
  that overlaps where it stood, or stays put.
- At 80 columns the selected carton's support and load always show. If the list of cartons under it
  doesn't fit, it gives way to a count, as in "It rests on 24 cartons".
- Going to another layer picks its first carton. `]` on the top layer and `[` on the bottom one keep
  the selection.
- Undo shows the layer and the carton that were shown just before the change, and redo shows those
  that the change first showed.
- Applying the form keeps the layer and the selection, unless it empties the pallet.
- With new sizes, each carton keeps its back left corner, and stays turned unless it was square. If
  they no longer fit, the form says so, and Enter under that warning empties the pallet. Undo brings
  it back, until the program ends.
- On a short screen the form's fields scroll, so that its message stays whole. If the screen is too
  small even for that (under 5 rows at 80 columns), Enter doesn't empty the pallet.
- The plan is saved about half a second after a change, and on the way out. No file is made until
  the first change.
- A plan that something else has changed isn't overwritten. If the last save fails, the plan is
  printed to standard output, and the exit code is 1.
- A session that has saved a change looks at the file again on the way out. It makes a missing file
  again, and counts one that holds anything else, even a later plan, as a failed save.
- `p` replaces an empty file, or a sheet from this version or an earlier one, without asking. Of
  anything else, including a sheet that's cut short, a folder, a pipe or a device, it says that it
  "isn't a packing sheet". The open plan has a refusal of its own, and so has an empty pallet.
- A sheet that was edited in the middle still counts as a sheet. One with writing before or after it
  doesn't.
