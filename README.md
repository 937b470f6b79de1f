# Pallet Layer Patterns

Arrange cartons in alternating pallet layers, in a full-screen terminal, and see which ones tie the
stack together and which stand in loose columns. The program works out what rests on what, passes
the weight down, finds splits that no carton bridges, and prints each layer for the packers.

    stet release -o out/pallet       # builds it
    out/pallet beans.json            # opens that plan, or starts it. It's saved as you go
    out/pallet beans.json --print    # prints the packers' sheet as text

To try it, press `f` to fill a layer and `n` to add another: the stack is ten loose towers. Press
`m` to mirror the top layer, which ties them, and `n` `n` to carry on alternating. Then `p` writes
packing-sheet.html, a drawing to scale to print from a browser. `--sheet FILE` gives it another name.

| Keys | What they do |
|-|-|
| arrows, Shift-arrows, `s` | Slide the carton, push it until it touches, change the step |
| `t` `a` `x` | Turn the carton, add one, remove it |
| Tab, `h` `j` `k` `l` | Pick the next carton, or a neighbour |
| `]` `[` | Go up or down a layer |
| `f` `c` | Fill the layer with the next pattern, centre it |
| `m` `M` | Mirror the layer back to front, or left to right |
| `r` `R` | Rotate the layer a half turn, or a quarter turn |
| `n` `X` `A` | Add a layer on top, remove this one, copy this one to every second layer |
| `e` | Set the sizes, the weights and the least share of support |
| `u` `U` `p` `?` `q` | Undo, redo, write the sheet, help, quit |

Each carton is labelled tie, held or loose, and a **!** marks one with too little support. Dotted
lines are the layer below, and a red line between arrows is a split.

## What ties a stack together
No packer works to the millimetre, so a narrow strip of overlap ties nothing.
- A carton **grips** one directly below only if their overlap is more than 10 mm both from left to
  right and from back to front.
- A **tie** grips two or more cartons. Any other carton is **held** if a tie or a held carton grips
  it, and otherwise **loose**. Only grips join cartons into a **tower**.
- A **split** stays open while the cartons on its two sides reach past each other by 10 mm or less,
  measured between each side's furthest edge over all the layers that it parts. Its place is given
  by those two edges, the smaller first, or as one number if they're equal.
- What a carton rests on, its share of support and the weight passed down count all contact, however
  narrow.

## What's proved
For every plan, including one read from an edited file:
- No two cartons in a layer overlap, and none leaves the pallet.
- A carton is marked exactly when less than the chosen share of its base lies on the layer below.
- The weight reaching the pallet is the sum of the cartons, to the gram.
- If the cartons can be parted into two groups with neither gripping the other, more than one
  tower is counted. A carton is always in the same tower as those that it grips.
- The two sides of a split that's found reach past each other by 10 mm at most, and it lies between
  their furthest edges. Every straight split from top to bottom is found.
- The editor's results are always those of the plan that it holds.

## What's only tested
- Showing those results, on the screen and on both sheets, and the total count, height and weight.
- The load on each carton, the words tie, held and loose, the exact number of towers, and finding
  the splits that stop part of the way down.
- Where sliding, turning, mirroring, rotating and filling put cartons, and undo.
- Saving and opening, including a full disk, a power cut and two copies editing one plan.

The proofs don't rule out a panic. Indexes and sums that aren't proved safe are checked at run time,
as is that an edited layer is made of the plan's carton.
