# Pallet Layer Patterns

Arrange cartons in alternating pallet layers, in a full-screen terminal, and see which ones tie the
stack together and which stand in loose columns. The program works out what rests on what, passes
the weight down, finds splits that no carton bridges, and prints a sheet for the packers.

    stet release -o out/pallet       # builds it
    out/pallet beans.json            # opens that plan, or starts it. It's saved as you go
    out/pallet beans.json --print    # prints the packers' sheet as text

To try it, press `f` to fill a layer and `n` to add another: the stack is ten loose towers. Press
`m` to mirror the top layer, which ties them, and `n` `n` to carry on alternating. Then `p` writes
packing-sheet.html, a drawing to scale to print from a browser. `--sheet FILE` gives it another name.
`p` replaces only an earlier sheet or an empty file.

| Keys | What they do |
|-|-|
| arrows, Shift-arrows, `s` | Slide the carton, push it until it touches, change the step |
| `t` `a` `x` | Turn the carton, add one, remove it |
| Tab, `h` `j` `k` `l` | Pick the next carton, or a neighbour |
| `]` `[` | Go up or down a layer |
| `f` `c` | Fill the layer with the next pattern, centre it |
| `m` `M` | Mirror the layer back to front, or left to right |
| `r` `R` | Rotate the layer a half turn, or a quarter turn |
| `n` `X` `A` | Add a layer on top, remove this one, copy this one to every second layer |
| `b` | Build the fullest tied stack within the limits |
| `e` | Set the sizes, the weights, the least share of support and the limits |
| `u` `U` `p` `?` `q` | Undo, redo, write the sheet, help, quit |

Each carton is labelled tie, held or loose. A **!** marks one with too little support, and a **#**
one that's overloaded. Dotted lines are the layer below, and a red line between arrows is a split.
Very small cartons may run together on the screen and share or hide a mark, as those of 50 × 50 mm do
at 80 × 24. The counts beside the picture stay exact, and both sheets give every mark.

## The sheets
Both sheets give every carton of a drawn layer its place, and its size as it lies, in millimetres.
"7 held at 0, 600, 300 × 400" has its back left corner 0 mm from the pallet's left and 600 from its
back, and measures 300 from left to right and 400 from back to front. The text sheet lists them under
each picture. The HTML one writes them on the cartons, or lists them if those are too small.

Both sheets draw each pattern only once. A **repeat** is a layer whose cartons are in the same places
as a lower layer's, however they're numbered. It has no picture and no list of all its cartons, and its
heading names the lowest layer with that pattern, which is drawn. The totals and the warnings are
those of the whole stack.

A picture's marks are only for its own layer, since a repeat stands on another layer and carries
another load. So if a repeat or the layer that it names has a **!** or a **#**, the repeat's own marks
are given under its heading, with the numbers from that picture. Otherwise the heading stands alone.

    Layer 3: 10 cartons, same as layer 1
      Every carton of layer 3 is marked #.
    Layer 4: 9 cartons, same as layer 2
      Only these cartons of layer 4 are marked.
      Numbers are layer 2's. Places are in mm from the left and the back:
      3 at 800, 0, 400 × 300, ! 50%
    Layer 5: 10 cartons, same as layer 1
      No carton of layer 5 is marked.

## Limits, and building a stack
`e` sets limits on the height and the weight, which both include the pallet, and on the load that one
carton carries, without its own weight. Blank means no limit. Beyond one, the screen and both sheets
warn "50 mm too high", "12.5 kg too heavy" or "10 overloaded".

Loads are judged to the nearest gram. A carton's load is its true share of the weight above it, by
area of contact, and is rounded just once, however many layers there are. Within a tenth of a gram of
halfway, it may go either way. That one number is shown, and decides the **#** and what `b` may build.
The loads that are shown needn't add up to the gram, though no weight is lost on the way down.

`f` offers rows that lie one way and then the other, and pinwheels, which have a block of cartons in
each corner. Once there's a height limit, `b` replaces all the layers with 2 to 50 that alternate two
of those patterns, or one with itself, each perhaps mirrored or given a half turn. Of the stacks with
no warning, it takes one with the most cartons, and then the fewest layers. "Untied, 48 would fit."
says that `f`'s first pattern, stacked straight within the limits, would hold more.

If a carton's length is within 20 mm of twice its width, `b` also tries a stack along a **closed
path**. It divides the pallet into squares, follows a closed path through them, and pairs them off
along it, one carton to a pair, starting one square later on every second layer. A square's side is the
carton's width or half its length rounded up, whichever is more. There are as many as fit, centred on
the pallet, and at least two each way. If both counts are odd, one is left out. That stack is tried
however many cartons it has, and is built if it has no warning, and more cartons than the other.
- `b` answers within five seconds. **If `f`'s first pattern has over 60 cartons, it may not try every
  pair,** and so may build a smaller one than it could, or none. It tries the fullest patterns
  first, and stops after a fixed amount of work, so the same settings always give the same stack. It
  doesn't say when it has stopped early.
- **A stack made by hand may tie where `b` finds none,** or hold more, since `b` tries only these
  patterns, and only one closed path.

If your own stack has no warning, and more cartons than `b` would build, `b` changes nothing, and says
"Kept your 99 cartons. The fullest stack found has 58."

## What ties a stack together
No packer works to the millimetre, so a narrow strip of overlap ties nothing.
- A carton **grips** one directly below only if their overlap is more than 10 mm both from left to
  right and from back to front.
- A **tie** grips two or more cartons. Any other carton is **held** if a tie or a held carton grips
  it, and otherwise **loose**. Only grips join cartons into a **tower**.
- A stack that's one tower may still come apart higher up. "2 towers from layer 3 up" means that
  without the layers below it, the rest has two towers that are each two or more layers high. It's
  the first warning, and is given for the lowest such layer only. It changes no role or split.
- A **split** stays open while the cartons on its two sides reach past each other by 10 mm or less,
  measured between each side's furthest edge over all the layers that it parts. Its place is given
  by those two edges, the smaller first, or as one number if they're equal.
- Splits and loose cartons are looked for from the top down. So tall columns that only the top layer
  ties get "Tied into one stack", and their cartons are held.
- What a carton rests on, its share of support and the weight passed down count all contact, however
  narrow.

## Tipping
For each layer that has cartons, take the smallest rectangle, square to the pallet, that holds them. If
the centre of weight of all the cartons above is on its edge or outside it, the screen and both sheets
warn "Tips over above layer 1". Only the lowest such layer is named. It changes no mark, role or load.

This simple rule misses some stacks that would fall:
- The rectangle includes gaps and empty corners, so a centre over the notch of an L-shaped layer passes.
- All the cartons above count as one rigid block. One carton or one tower may fall by itself while the
  others balance it, as two that lean opposite ways do.
- The pallet is taken to be level and still, and a centre just inside the edge passes. Braking, a
  slope or a tilted fork can topple a tall or leaning stack that has no warning.
- Each carton's weight is taken to be at its middle, and no carton slides or gives way.

## What's proved
For every plan, including one read from an edited file:
- **Cartons.** No two in a layer overlap, and none leaves the pallet. A layer refuses a carton or a
  move for no other reason. Choosing the place to try is only tested.
- **Support.** A carton is marked **!** exactly when less than the chosen share of its base lies on the
  layer below.
- **Weight.** What reaches the pallet is the sum of the cartons, to the gram. The cartons that rest
  on no other weigh that much together with their loads, give or take half a gram each for rounding.
- **Loads.** Each is within 0.6 g of the carton's true share, worked out in exact fractions. So a
  carton whose true load is at or under the limit is never overloaded, and one that's a gram or more
  beyond it always is. That's proved for up to ten billion cartons, in any number of layers.
- **Totals.** The count is of every carton. The height is the pallet and the layers up to the
  highest carton, and the weight is the pallet and every carton. The three lines of totals give
  those numbers.
- **Limits.** The height and the weight that are reported as too much are exactly what's beyond each
  limit. A carton is overloaded, and has a **#** among its marks, exactly when the load that's worked
  out for it is beyond the load limit.
- **Towers.** The count is exact. A stack that can be parted into two groups, with neither gripping
  the other, is more than one tower, and any other stack with a carton is one.
- **Towers higher up.** A stack that's one tower gets "2 towers from layer 3 up" exactly when, from
  some layer upward, it has separate towers that are each two or more layers high. The warning names
  the lowest such layer. Its count is at least two, but the exact number is only tested.
- **Tie, held and loose** follow the rules above. A carton is never a tie or held unless its own
  tower has a tie at its height or higher.
- **Splits.** The two sides of a split that's found reach past each other by 10 mm at most, and it
  lies between their furthest edges. Every straight split from top to bottom is found. One that
  runs from the top and stops part of the way down is found, to its full depth, exactly when it has
  cartons on both sides even without its lowest layer. That none is listed twice is only tested.
  Crooked splits aren't looked for, and show only as towers.
- **Tipping.** A stack is found to tip exactly when it does by the rule above, and then its warning
  names the lowest such layer.
- **Warnings.** A stack has none exactly when it has no separate towers at any height, no split, no
  marked or loose carton, doesn't tip, and is within every limit. Any warning of towers comes first,
  then one for each limit that's passed, and then any of tipping, each with its number. The rest of
  the list is only tested: that poor support, splits and loose cartons each get a line with the right
  count, and that there's no other.
- **Building.** `b` keeps the settings, and either leaves the plan alone or builds 2 to 50 layers
  with no warning. That's checked on every call: `b` looks over the stack that it chose, and panics
  if there's a warning. It never replaces a stack that has no warning with one of fewer cartons. That
  it finds a stack at all, and the best one, is only tested.
- **Repeats.** A repeat is matched with a lower layer that has cartons in exactly the same places,
  and isn't a repeat itself. An exact copy of a lower layer is always a repeat. That a renumbered one
  is too, and what the sheets then print, are only tested.
- **The file.** The text that's written for a plan is accepted again, and gives the same plan.
  Getting that text to the disk and back is only tested.
- **Editing.** The results are always those of the plan as it is now, and never of an earlier one.

The proofs start from the plan's own numbers, and stop before anything is drawn. Reading what you type
in the form is only tested, and so is writing any weight in kilograms, whether it's a total, a load or
a warning.

Nor do the proofs rule out a panic. Indexes and sums that aren't proved safe are checked as the
program runs, as are the sizes of an edited layer's cartons and the area that a carton rests on.

## What's only tested
- Showing the results. On generated plans with any pallet and carton, the totals and the warnings
  are read back from the screen and both sheets, and from both sheets, every drawn carton with its
  number, place, size and mark, and each repeat's heading and marks. So are the selected carton's
  place, support and load from the screen. The screen's picture and the words that place a split are
  tested on fewer kinds of plan.
- That the words of either sheet alone are enough to build the whole stack, to the millimetre.
- Where sliding, turning, mirroring, rotating, filling and new sizes put cartons, and undo and redo.
- That `f` offers every pinwheel, that `b`'s stack is the best, and the "Untied" count. Each is
  compared with a model that tries everything, on small generated settings.
- That the closed path is whole, for every number of squares, and that `b` builds it just when it
  holds more.
- The five seconds. `stet build && slow/build_time.py tmp/main` times the slowest sizes that were
  found, which took under two seconds. It needs an optimized build, and is run by hand.
- That new sizes empty the pallet only under the whole warning, at any size of screen.
- Saving and opening, including a full disk, a power cut, two copies editing one plan, and a file
  that's removed, damaged or replaced while its plan is open.
- That `p` replaces nothing but an earlier sheet or an empty file.
- That the HTML sheet's labels and lists print at 7 pt or more on A4. That's worked out from the
  sheet's own sizes, and no test renders it in a browser.
