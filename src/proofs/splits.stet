// The lemmas behind the claims about splits that stop part of the way down.
part of splits

spec fn has_every_cut(gaps: [Gap], layers: [Layer], level: Size, axis: Axis) -> Bool {
  every at: Offset {
    if cuts_through(layers, level, axis, at) { gaps.any(gap => gap.is_at(at)) }
  }
}

// If this level's gap is also open one level up, a split that's at least as deep lies within it.
spec fn is_accounted_for(found: [Split], open: [List<Gap>], level: Size, gap: Gap) -> Bool {
  if level + 1 < open.size and open[level + 1].any(higher => higher.contains(gap)) {
    found.any(split => split.level <= level and gap.contains(split.gap))
  }
}

proof fn cut_is_found(
  found: [Split],
  open: [List<Gap>],
  layers: [Layer],
  level: Size,
  axis: Axis,
  at: Offset,
) {
  require open.size == layers.size and level + 1 < layers.size
  require every gap in open[level] {
    is_split(layers, level, axis, gap) and is_accounted_for(found, open, level, gap)
  }

  require every gap in open[level + 1] { is_split(layers, level + 1, axis, gap) }
  require open[level].any(gap => gap.is_at(at)) and open[level + 1].any(gap => gap.is_at(at))
  require every split in found {
    split.axis == axis and is_split(layers, split.level, axis, split.gap)
  }

  claim found.any(split => split.parts_like(layers, level, axis, at + 10))

  // The layers above can only leave a wider gap around the cut.
  gap = open[level].first_where(each => each.is_at(at)) else return
  higher = open[level + 1].first_where(each => each.is_at(at)) else return
  prove higher.contains(gap)

  // So a split was found within this level's gap, and no carton is thin enough to change sides.
  split = found.first_where(each => each.level <= level and gap.contains(each.gap)) else return
  prove split.parts_like(layers, level, axis, at + 10)
}
