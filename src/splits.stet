// Finds straight vertical splits: planes right across the stack, where the cartons on the two sides
// reach past each other by no more than the slack.
part proofs/splits

import ./geometry { Axis, Offset, Rect, min_side, slack }
import ./layer { Layer }

// Where a carton lies along one axis.
data Span { start: Int, end: Int }

// The cartons to the left, or at the back, end by `near`, and the others start from `far`. So
// `near` is the larger where the two sides reach past each other.
pub data Gap { near: Int, far: Int }

pub fn Gap.middle(self) -> Int { (@near + @far) / 2 }

// The split is open from the top of the stack down to the bottom of the layer at `level`. So one at
// level 0 goes all the way through.
pub data Split { axis: Axis, gap: Gap, level: Size }

// Every carton from `level` upward is on one side of the gap or the other, and the two sides reach
// past each other by 10 mm at most.
spec fn is_unbridged(layers: [Layer], level: Size, axis: Axis, gap: Gap) -> Bool {
  gap.near - gap.far <= 10 and every above in level..layers.size {
    every carton in layers[above].cartons {
      carton.end(axis) <= gap.near or gap.far <= carton.start(axis)
    }
  }
}

// The gap is unbridged, and lies between each side's furthest edge.
pub spec fn is_split(layers: [Layer], level: Size, axis: Axis, gap: Gap) -> Bool {
  is_unbridged(layers, level, axis, gap)
    and (any above in level..layers.size {
      any carton in layers[above].cartons { carton.end(axis) == gap.near }
    })
    and (any above in level..layers.size {
      any carton in layers[above].cartons { carton.start(axis) == gap.far }
    })
}

// From `level` upward, no carton sticks out on both sides of the 10 mm strip that starts at this
// offset, and there are cartons on each side of it.
pub spec fn cuts_through(layers: [Layer], level: Size, axis: Axis, at: Offset) -> Bool {
  is_unbridged(layers, level, axis, Gap { near: at + 10, far: at })
    and has_both_sides(layers, level, axis, at + 10, at)
}

// From `level` upward, some carton ends by `near`, and some carton starts from `far`.
spec fn has_both_sides(layers: [Layer], level: Int, axis: Axis, near: Int, far: Int) -> Bool {
  (any above in max(level, 0)..layers.size {
    any carton in layers[above].cartons { carton.end(axis) <= near }
  })
    and any above in max(level, 0)..layers.size {
      any carton in layers[above].cartons { far <= carton.start(axis) }
    }
}

// The split has cartons on both sides even without its lowest layer.
pub spec fn Split.parts_two_layers(self, layers: [Layer]) -> Bool {
  has_both_sides(layers, @level + 1, @axis, @gap.near, @gap.far)
}

// The split goes down to `level` or further, and from there upward, the cartons on its near side
// are just those that end by `near`. A lower layer may have narrowed it to somewhere else in a wide
// gap, so this doesn't say where it lies.
pub spec fn Split.parts_like(self, layers: [Layer], level: Size, axis: Axis, near: Int) -> Bool {
  @axis == axis and @level <= level and every above in level..layers.size {
    every carton in layers[above].cartons {
      (carton.end(axis) <= @gap.near) == (carton.end(axis) <= near)
    }
  }
}

// Neither side of the gap goes beyond the 10 mm strip that starts at this offset.
pub spec fn Gap.is_at(self, at: Int) -> Bool { @near <= at + 10 and at <= @far }

// Every split that goes all the way through, and then those that part at least two layers at the
// top. Each is given once, at its full depth.
pub fn along(layers: [Layer], axis: Axis) -> List<Split> {
  claim every split in result {
    split.axis == axis and is_split(layers, split.level, axis, split.gap)
  }

  claim every at: Offset {
    if cuts_through(layers, 0, axis, at) {
      result.any(split => split.level == 0 and split.gap.is_at(at))
    }
  }

  claim every split in result { split.level == 0 or split.parts_two_layers(layers) }
  claim every level: Size, at: Offset {
    if level < layers.size
        and cuts_through(layers, level, axis, at)
        and cuts_through(layers, level + 1, axis, at) {
      result.any(split => split.parts_like(layers, level, axis, at + 10))
    }
  }

  if layers.is_empty() { return [] }
  open = gaps_by_level(layers, axis)
  var found = open[0].map(gap => Split { axis, gap, level: 0 })
  for level in 1..layers.size - 1 {
    invariant every done in 0..level {
      every gap in open[done] { is_accounted_for(found, open, done, gap) }
    }

    for index, gap in open[level] {
      invariant every split in found { split.level <= level }
      invariant every each in open[level][..index] { is_accounted_for(found, open, level, each) }

      parts_layer_above = open[level + 1].any(higher => higher.contains(gap))
      if parts_layer_above and not found.any(deeper => gap.contains(deeper.gap)) {
        found.push(Split { axis, gap, level })
      }
    }
  }

  prove every level: Size, at: Offset {
    if level < layers.size
        and cuts_through(layers, level, axis, at)
        and cuts_through(layers, level + 1, axis, at) {
      found.any(split => split.parts_like(layers, level, axis, at + 10))
    }
  } by {
    cut_is_found(found, open, layers, level, axis, at)
  }

  found
}

// Whether more cartons could narrow this gap to the other.
fn Gap.contains(self, other: Gap) -> Bool { @near <= other.near and other.far <= @far }

// For each level, the gaps that are left by that layer and all of those above it.
fn gaps_by_level(layers: [Layer], axis: Axis) -> List<List<Gap>> {
  claim result.size == layers.size
  claim every level in 0..layers.size {
    every gap in result[level] { is_split(layers, level, axis, gap) }
  }

  claim every level in 0..layers.size { has_every_cut(result[level], layers, level, axis) }

  // Most cartons are in line with others, so this set stays small however tall the stack is.
  var spans = Set<Span>(), open = List.filled(layers.size, List<Gap>())
  for level in reverse 0..layers.size {
    invariant open.size == layers.size and are_spans_of(spans, layers, level, axis)
    invariant every done in level..layers.size {
      every gap in open[done] { is_split(layers, done, axis, gap) }
    }

    invariant every done in level..layers.size { has_every_cut(open[done], layers, done, axis) }

    add_spans(edit spans, layers[level].cartons, axis)
    prove are_spans_of(spans, layers, level, axis)

    open[level] = gaps_between(spans)
    prove has_every_cut(open[level], layers, level, axis)
  }

  open
}

fn span_of(carton: Rect, axis: Axis) -> Span {
  Span { start: carton.start(axis), end: carton.end(axis) }
}

spec fn are_spans_of(spans: Set<Span>, layers: [Layer], level: Size, axis: Axis) -> Bool {
  (every above in level..layers.size {
    every carton in layers[above].cartons { spans.has(span_of(carton, axis)) }
  })
    and every span in spans {
      any above in level..layers.size {
        any carton in layers[above].cartons { span == span_of(carton, axis) }
      }
    }
}

fn add_spans(edit spans: Set<Span>, cartons: [Rect], axis: Axis) {
  claim every span: Span {
    spans.has(span)
      == ((old spans).has(span) or any carton in cartons { span == span_of(carton, axis) })
  }

  for carton in cartons { spans.add(span_of(carton, axis)) }
}

fn gaps_between(spans: Set<Span>) -> List<Gap> {
  proved require every span in spans { span.end - span.start >= min_side }

  claim every gap in result {
    gap.near - gap.far <= 10
      and (every span in spans { span.end <= gap.near or gap.far <= span.start })
      and (any span in spans { span.end == gap.near })
      and (any span in spans { span.start == gap.far })
  }

  claim every at: Offset {
    if separates(spans, at) { result.any(gap => gap.is_at(at)) }
  }

  sorted = spans.keys().sorted_by(span => span.start)
  var gaps = List<Gap>(), reach = (sorted.first() else return []).end
  for index, span in sorted {
    invariant every done in sorted[..index] { done.end <= reach }
    invariant any i in 0..max(index, 1) { sorted[i].end == reach }

    // Earlier spans end before a gap, and the sort means that later ones start after it.
    invariant every gap in gaps {
      every each in sorted { each.end <= gap.near or gap.far <= each.start }
    }

    invariant every at: Offset {
      if separates(spans, at) and index > 0 and at <= sorted[index - 1].start {
        gaps.any(gap => gap.is_at(at))
      }
    }

    if reach - span.start <= slack { gaps.push(Gap { near: reach, far: span.start }) }
    reach = max(reach, span.end)
  }

  gaps
}

spec fn separates(spans: Set<Span>, at: Int) -> Bool {
  (every span in spans { span.end <= at + 10 or at <= span.start })
    and (any span in spans { span.end <= at + 10 })
    and (any span in spans { at <= span.start })
}
