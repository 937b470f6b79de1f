# Reviews

## 2027-01-08, at a848b90: no bug found

### What was tried
- 1,200 random sessions of keys in the built program, on screens down to a few cells. Both sheets
  matched a separate model in exact fractions on the towers, each ! and #, the number of loose
  cartons, the headings, the HTML sheet's places, and the marks of 1,815 repeats. None panicked.
- `b` on about 1,300 settings with small cartons. None panicked or took over a second.
- Plans that were cut short, empty, doubled, or had an unknown or repeated name. All were refused and
  left alone. Also links, a missing folder, odd names, a sheet aimed at the plan, a folder or a
  device, two copies at once, a plan removed while open, signals, a closed terminal and pipes.
- Odd numbers in the form, the form on a short screen, `p` inside a dialog, and keys typed ahead.
- 123,775 cartons in 50 layers, and 3,000 different layers. A key or a sheet took under half a second.
- The HTML sheet was read as text, and not seen in a browser.

### Known gaps, for the owner to decide
README.md or NOTES.md names each of these. Each was tried, and could hurt a user. The worst is first.
Settings are a new plan's unless they're given.

1. **The text sheet isn't always enough to build from,** though the ticket says that either sheet
   must be. With 200 × 190 mm cartons and a height limit of 1,150 mm, press `b`, and then use
   `--print`. In layer 2, carton 1 isn't turned and cartons 3 and 4 are, yet 1 and 3 are drawn the
   same size, and 4 is narrower. There's no list, so a packer can't tell which way each one lies, and
   that's what ties the stack. So the gap is wider than NOTES.md's "nearest character". Should the
   text sheet give each carton's place and size?
2. **A stack that would fall over gets "Tied into one stack",** since tipping isn't modelled. With
   300 × 200 × 100 mm cartons, put two at (0, 0) and (300, 0), and three turned ones at (0, 200),
   (200, 200) and (400, 200). Make 13 layers, each the last one flipped back to front in place and
   moved 50 mm to the right. There's no warning, though the weight above layer 1 is centred 25 mm
   beyond that layer's edge. Should a leaning stack be warned of?
3. **`b` finds nothing for some everyday cartons.** With 400 × 200 mm cartons and a height limit of
   1,650 mm, it says "Found no tied stack within the limits. Untied, 90 would fit." Yet a plan made by
   hand holds all 90 with no warning: follow a closed path through the pallet's thirty 200 mm squares,
   and pair them off along it, starting one square later on every second layer. It finds none for
   300 × 150 or 500 × 250 mm either. Should `b` try more patterns, or say that it tries only some?
4. **Work that can't be saved is lost if the terminal is closed.** Open one plan twice, change it in
   the first copy and then in the second, and close the second's window. Its screen did say "Not
   saved", but the plan that's printed on the way out has nowhere to go. Should it go to a spare file?
5. **`p` replaces a sheet without asking, even another plan's, or one with notes added.** Write
   a.json's sheet, add a paragraph above its first picture, and press `p` in b.json in the same folder.
   The paragraph is gone. A sheet doesn't name its plan, so nothing on it says whose it is.
6. **`b` says the same when it gives up as when it has tried everything.** With a 2,500 × 2,500 mm
   pallet, 70 × 50 × 100 mm cartons and a height limit of 1,650 mm, it says "Found no tied stack" after
   0.4 s. A copy with a higher limit on its work built 4,080 cartons in 15 layers, in 21 s. No such
   case turned up on an ordinary pallet.
