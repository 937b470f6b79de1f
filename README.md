# Pallet Layer Patterns

This program helps you plan a pallet of cartons that will arrive standing up. It runs in a full-screen
terminal, where you arrange the cartons in layers, or let it build the stack for you. It shows which
cartons tie the stack together, warns of anything loose or over a limit, and prints a sheet for the
packers.

## From a carton to the packers' sheet
Build the program, and start a plan. The plan is saved as you go, and the same command opens it again.

    stet release -o out/pallet
    out/pallet beans.json

This example stacks 10 kg cartons of 380 × 280 × 220 mm on the usual pallet, up to 1,500 mm high.

1. Press `e` to open the settings, and then Tab four times to reach "Carton length".
2. Press Ctrl-U to clear the field, type `380`, and press Tab. In the same way, enter `280` for the
   width, `220` for the height and `10` for the weight.
3. Press Tab once more to reach "Height limit", type `1500`, and press Enter.
4. Press `b`. The program says "Built 60 cartons in 6 layers." and "Tied into one stack".
5. Press `p` to write packing-sheet.html, a drawing to scale that you can print from a browser.
6. Press `q` to quit.

The same sheet is available as text. Its pictures and most of its cartons are left out here.

    $ out/pallet beans.json --print
    Packing sheet
    60 cartons in 6 layers, 1,470 mm high with pallet, 625 kg with pallet
    …
    Layer 1: 10 cartons
    …
    7 held at 40, 590, 280 × 380
    …
    Layer 6: 10 cartons, same as layer 2

Carton 7 has its back left corner 40 mm from the pallet's left and 590 mm from its back. It measures
280 mm from left to right, and 380 mm from back to front. Layer 6 is a **repeat**: its cartons are in
the same places as a lower layer's, so it has no picture of its own.

To give the HTML sheet another name, start the program with `--sheet FILE`.

## Arranging cartons by hand
In a new plan, press `f` to fill a layer and `n` to add another, and you have ten loose towers. Press
`m` to mirror the top layer, which ties them.

| Keys | What they do |
|-|-|
| arrows, Shift-arrows, `s` | Slide the carton, push it until it touches, change the step |
| `t` `a` `x` | Turn the carton, add one, remove it |
| Tab, `h` `j` `k` `l` | Pick the next carton, or a neighbour |
| `]` `[` | Go up or down a layer |
| `f` `c` | Fill the layer with the next pattern, centre it |
| `m` `M` | Mirror the layer back to front, or left to right |
| `r` `R` | Rotate the layer a half turn, or a quarter turn |
| `n` `X` `A` | Add a layer on top, remove this one, copy this one to every second layer |
| `b` | Build the fullest tied stack within the limits |
| `e` | Set the sizes, the weights, the least share of support and the limits |
| `u` `U` `p` `?` `q` | Undo, redo, write the sheet, help, quit |

Each carton is labelled tie, held or loose. It's **marked** with a ! if it has too little support, and
with a # if it's overloaded. Dotted lines show the layer below, and a red line shows a split.

## The finer rules
NOTES.md has the details that aren't here.

### What ties a stack together
- A carton **grips** one directly below only if they overlap by more than 10 mm both ways, since no
  packer works to the millimetre. A narrower overlap still gives support and takes weight.
- A **tie** grips two or more cartons. Any other carton is **held** if a tie or a held carton grips
  it, and otherwise **loose**.
- Only grips join cartons into a **tower**. "2 towers from layer 3 up" means that the stack is one
  tower, but without its lower layers it has two that are each at least two layers high.
- A **split** is a straight joint right across the stack, whose two sides reach past each other by
  10 mm or less. A crooked joint shows only as towers.

Splits and loose cartons are looked for from the top down. So tall columns that only the top layer
ties still get "Tied into one stack".

### Limits
You can limit the height and the weight, which both include the pallet, and the **load** that one
carton carries, without its own weight. A blank field means no limit. A carton's load is its share of
the weight above it, by area of contact.

### What `b` builds, and what it misses
`b` needs a height limit. It replaces all the layers with 2 to 50 that alternate two of `f`'s patterns,
or one with itself, each perhaps mirrored or given a half turn. Of the stacks with no warning, it takes
one with the most cartons, and then the fewest layers. If a carton's length is within 20 mm of twice
its width, it also tries laying cartons end to end along a **closed path**, and builds that if it has
no warning and holds more.

If your own stack has no warning and more cartons, `b` keeps it and says so. "Untied, 48 would fit."
means that `f`'s first pattern, stacked straight within the limits, would hold more.

- `b` answers within five seconds. If `f`'s first pattern has over 60 cartons, it may not try every
  pair, and so may build a smaller stack than it could, or none. It doesn't say when it stops early.
- A stack made by hand may tie where `b` finds none, or hold more, since `b` tries only these
  patterns, and only one closed path.

### Tipping, and what that rule misses
Take the smallest rectangle, square to the pallet, that holds a layer's cartons. If the centre of
weight of all the cartons above is on its edge or outside it, the program warns "Tips over above
layer 1", for the lowest such layer. This simple rule misses some stacks that would fall:
- The rectangle includes gaps and empty corners, so a centre over the notch of an L-shaped layer passes.
- All the cartons above count as one rigid block. One carton or one tower may fall by itself while the
  others balance it, as two that lean opposite ways do.
- The pallet is taken to be level and still, and a centre just inside the edge passes. Braking, a
  slope or a tilted fork can topple a tall or leaning stack that has no warning.
- Each carton's weight is taken to be at its middle, and no carton slides or gives way.

## What's proved
The compiler proves these for every plan, including one that's read from an edited file.
- No two cartons in a layer overlap, and none leaves the pallet. A layer refuses a place for no other
  reason.
- A carton gets a ! exactly when less than the chosen share of its base lies on the layer below, and
  a # exactly when the load that's worked out for it is beyond the limit.
- Each load is within 0.6 g of the true share, for up to ten billion cartons. The weight that reaches
  the pallet is exactly the sum of the cartons.
- The total count, height and weight are right, and so is any amount beyond a limit.
- The count of towers is exact. Ties, held and loose cartons, towers higher up and tipping follow the
  rules above.
- Every split that's found is real. Every split from top to bottom is found, and so is every one that
  parts two or more layers at the top, to its full depth.
- A stack has no warning exactly when it has no separate towers at any height, no split and no marked
  or loose carton, doesn't tip, and is within every limit. The warnings of towers, limits and tipping
  come first, each with its number.
- `b` keeps the settings, and never replaces a stack that has no warning with one of fewer cartons.
  That its own stack has no warning is checked on every call, and it panics if there is one.
- A repeat is matched with a lower layer that has cartons in exactly the same places, and isn't a
  repeat itself. An exact copy of a lower layer is always a repeat.
- The text that's written for a plan reads back as the same plan.
- The results are always those of the plan as it is now, and never of an earlier one.

The proofs start from the plan's own numbers, and stop before anything is drawn. They don't rule out a
panic, since indexes, sums and sizes that aren't proved safe are checked as the program runs.

## What's only tested
- Tests read the results back from the screen and both sheets of generated plans, and rebuild each
  stack from either sheet's words alone. The screen's picture and the words that place a split are
  tested on fewer kinds of plan.
- Tests check the exact number of towers higher up, that no split is listed twice, that a renumbered
  layer is a repeat, and the warnings of poor support, splits and loose cartons.
- Tests check where each key puts the cartons, undo and redo, what you type in the form, and how
  weights are written in kilograms. They check that new sizes empty the pallet only after a warning.
- On small settings, `f`'s pinwheels, `b`'s stack and the "Untied" count are compared with models that
  try everything. The closed path is checked for every number of squares.
- Saving and opening are tested with a full disk, a power cut, two copies at once, and a file that's
  removed, damaged or replaced. Tests also check that `p` replaces only a sheet or an empty file.
- The HTML sheet's print is worked out to be 7 pt or more on A4, but no test renders it in a browser.
- The five seconds are timed by hand, with `stet build && slow/build_time.py tmp/main`.
