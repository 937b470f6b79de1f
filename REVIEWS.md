# Reviews

Gaps 1, 2, 3, 7 and 9 below have since been mended. The owner has chosen to leave the others as they
are, and really does stack as in gap 8.

## 2027-01-08, at a848b90: no bug found

### What was tried
- 1,200 random sessions of keys in the built program, on screens down to a few cells. Both sheets
  matched a separate model in exact fractions on the towers, each ! and #, the number of loose
  cartons, the headings, the HTML sheet's places, and the marks of 1,815 repeats. None panicked.
- `b` on about 1,300 settings with small cartons. None panicked or took over a second.
- Plans that were cut short, empty, doubled, or had an unknown or repeated name. All were refused and
  left alone. Also links, a missing folder, odd names, a sheet aimed at the plan, a folder or a
  device, two copies at once, a plan removed while open, signals, a closed terminal and pipes.
- Odd numbers in the form, the form on a short screen, `p` inside a dialog, and keys typed ahead.
- 123,775 cartons in 50 layers, and 3,000 different layers. A key or a sheet took under half a second.
- The HTML sheet was read as text, and not seen in a browser.

### Known gaps, for the owner to decide
README.md or NOTES.md names each of these. Each was tried, and could hurt a user. The worst is first.
Settings are a new plan's unless they're given.

1. **The text sheet isn't always enough to build from,** though the ticket says that either sheet
   must be. With 200 × 190 mm cartons and a height limit of 1,150 mm, press `b`, and then use
   `--print`. In layer 2, carton 1 isn't turned and cartons 3 and 4 are, yet 1 and 3 are drawn the
   same size, and 4 is narrower. There's no list, so a packer can't tell which way each one lies, and
   that's what ties the stack. So the gap is wider than NOTES.md's "nearest character". Should the
   text sheet give each carton's place and size?
2. **A stack that would fall over gets "Tied into one stack",** since tipping isn't modelled. With
   300 × 200 × 100 mm cartons, put two at (0, 0) and (300, 0), and three turned ones at (0, 200),
   (200, 200) and (400, 200). Make 13 layers, each the last one flipped back to front in place and
   moved 50 mm to the right. There's no warning, though the weight above layer 1 is centred 25 mm
   beyond that layer's edge. Should a leaning stack be warned of?
3. **`b` finds nothing for some everyday cartons.** With 400 × 200 mm cartons and a height limit of
   1,650 mm, it says "Found no tied stack within the limits. Untied, 90 would fit." Yet a plan made by
   hand holds all 90 with no warning: follow a closed path through the pallet's thirty 200 mm squares,
   and pair them off along it, starting one square later on every second layer. It finds none for
   300 × 150 or 500 × 250 mm either. Should `b` try more patterns, or say that it tries only some?
4. **Work that can't be saved is lost if the terminal is closed.** Open one plan twice, change it in
   the first copy and then in the second, and close the second's window. Its screen did say "Not
   saved", but the plan that's printed on the way out has nowhere to go. Should it go to a spare file?
5. **`p` replaces a sheet without asking, even another plan's, or one with notes added.** Write
   a.json's sheet, add a paragraph above its first picture, and press `p` in b.json in the same folder.
   The paragraph is gone. A sheet doesn't name its plan, so nothing on it says whose it is.
6. **`b` says the same when it gives up as when it has tried everything.** With a 2,500 × 2,500 mm
   pallet, 70 × 50 × 100 mm cartons and a height limit of 1,650 mm, it says "Found no tied stack" after
   0.4 s. A copy with a higher limit on its work built 4,080 cartons in 15 layers, in 21 s. No such
   case turned up on an ordinary pallet.

## 2027-01-08, at 600dca9: a second look, and no bug found

### What was tried
All of it was in the built program, and chosen because the review above left it out.
- 400 random sessions of 70 keys, on odd sizes. After each key, a separate model was compared with the
  saved plan, the selection, the screen's warnings, height, weight and table, the selected carton's
  support and load, and the HTML sheet's words for each split. It covered sliding, turning, adding,
  mirroring, rotating, centring, the layer keys, undo and redo. The one difference was a load of exactly
  11,284.5 g shown as 11.284 kg, which README.md allows.
- `b` on 300 everyday settings with limits, against a search of every pair of the patterns that `f`
  offered. Its cartons, layers and "Untied" count always matched, and `f` always came round again.
- Ctrl-Z just after a change, and then `fg`, `kill`, `exit` or closing the terminal. The change wasn't
  on the disk while the program was stopped, but it was saved when the program ended.
- 180 changes of screen size, also under each dialog, a paste, and saving under a dialog or a held key.
- Fourteen forms of the command line, a plan with a byte order mark or CRLF, and a carton larger than
  its pallet. A plan keeps its file mode.
- Long sessions. Keys were still quick after 6,000 changes. Undo's memory isn't limited, and reached
  200 MB after 1,200 changes to a stack of 4,724 cartons.
- Neither review has seen the HTML sheet in a browser, or run the program as a user other than root.

### More gaps, for the owner to decide
Each keeps to the rules in README.md and NOTES.md, but could hurt a user. The six above are still open.

7. **`b` replaces a better stack made by hand, without asking.** With 200 × 190 mm cartons and a height
   limit of 1,150 mm, put 5 × 5 unturned cartons close together from (0, 0) in layers 1 and 3, and from
   (20, 20) in layers 2 and 4. Remove layer 4's front right carton. That's 99 cartons, "Tied into one
   stack". `b`, which is next to `n` on the keyboard, replaces them with 58, and doesn't say that there
   were more. `u` brings them back, but after `q` they're gone. Should `b` ask first?
8. **Tall columns get "Tied into one stack" if only the top layer ties them.** With cartons 150 mm
   high, press `f`, and `n` nine times, which gives "10 unconnected towers" and two splits. Then `m` on
   layer 10 clears every warning, though layers 1 to 9 are still ten columns 1,350 mm tall, with both
   splits running through them. The screen's table and the labels call them "held", but splits are
   looked for only from the top down. Should a long run of untied layers lower down be warned of?
9. **The HTML sheet doesn't say which way a nearly square carton lies,** so gap 1 applies to it in
   part. For gap 1's stack it has no list, and a label gives a carton's corner but not its size. The
   packer has to subtract neighbours' places, or see that one side is 31.2 mm on paper and the other
   29.6 mm. Should both sheets say which cartons are turned?
