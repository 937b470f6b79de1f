# Notes

## Open questions about the spec
- **Can a pallet hold cartons of several sizes?** The spec doesn't say. A plan has one size and weight
  of carton, so that every layer is level.
- **How much overlap ties two cartons?** Any area does, even a strip 1 mm wide. Touching along an
  edge doesn't. A shipper may want a larger minimum.
- **May cartons hang over the pallet's edge?** They may not.
- **Where does the weight of a carton with nothing under it go?** Straight to the pallet, so that the
  total still holds. The carton is always marked.

## Rules that must always hold
1. Cartons in a layer never overlap, and never leave the pallet.
2. Any carton with less than the chosen share of its base supported is marked, and no other is.
3. The weight reaching the pallet equals the sum of the cartons.
4. A stack that separates into unconnected towers is always reported.
5. No carton bridges a split that is reported, and no split from top to bottom is missed.
6. The packers' sheet shows every carton of every layer, with the right count, height and weight.
7. A plan opens as I left it, and a file that can't be read is never overwritten.
