// Finds straight vertical splits: planes right across the stack, where the cartons on the two sides
// reach past each other by no more than the slack.
import ./geometry { Axis, Offset, Rect, min_side, slack }
import ./layer { Layer }

// Where a carton lies along one axis.
data Span { start: Int, end: Int }

// The cartons to the left, or at the back, end by `near`, and the others start from `far`. So
// `near` is the larger where the two sides reach past each other.
pub data Gap { near: Int, far: Int }

// The split is open from the top of the stack down to the bottom of the layer at `level`. So one at
// level 0 goes all the way through.
pub data Split { axis: Axis, gap: Gap, level: Size }

// Every carton from `level` upward is on one side of the gap or the other, and the two sides reach
// past each other by 10 mm at most.
spec fn is_unbridged(layers: [Layer], level: Size, axis: Axis, gap: Gap) -> Bool {
  gap.near - gap.far <= 10 and every above in level..layers.size {
    every carton in layers[above].cartons {
      carton.end(axis) <= gap.near or gap.far <= carton.start(axis)
    }
  }
}

// The gap is unbridged, and lies between each side's furthest edge.
pub spec fn is_split(layers: [Layer], level: Size, axis: Axis, gap: Gap) -> Bool {
  is_unbridged(layers, level, axis, gap)
    and (any above in level..layers.size {
      any carton in layers[above].cartons { carton.end(axis) == gap.near }
    })
    and (any above in level..layers.size {
      any carton in layers[above].cartons { carton.start(axis) == gap.far }
    })
}

// No carton sticks out on both sides of the 10 mm strip that starts at this offset, and there are
// cartons on each side of it.
pub spec fn cuts_through(layers: [Layer], axis: Axis, at: Offset) -> Bool {
  is_unbridged(layers, 0, axis, Gap { near: at + 10, far: at })
    and (any layer in layers {
      any carton in layer.cartons { carton.end(axis) <= at + 10 }
    })
    and (any layer in layers {
      any carton in layer.cartons { at <= carton.start(axis) }
    })
}

// Neither side of the gap goes beyond the 10 mm strip that starts at this offset.
pub spec fn Gap.is_at(self, at: Int) -> Bool { @near <= at + 10 and at <= @far }

// Every split that goes all the way through, and then those that part at least two layers at the
// top. Each is given once, at its full depth.
pub fn along(layers: [Layer], axis: Axis) -> List<Split> {
  claim every split in result {
    split.axis == axis and is_split(layers, split.level, axis, split.gap)
  }

  claim every at: Offset {
    if cuts_through(layers, axis, at) {
      result.any(split => split.level == 0 and split.gap.is_at(at))
    }
  }

  if layers.is_empty() { return [] }
  open = gaps_by_level(layers, axis)
  var found = open[0].map(gap => Split { axis, gap, level: 0 })
  for level in 1..layers.size - 1 {
    for gap in open[level] {
      parts_layer_above = open[level + 1].any(higher => higher.contains(gap))
      if parts_layer_above and not found.any(deeper => gap.contains(deeper.gap)) {
        found.push(Split { axis, gap, level })
      }
    }
  }

  found
}

// Whether more cartons could narrow this gap to the other.
fn Gap.contains(self, other: Gap) -> Bool { @near <= other.near and other.far <= @far }

// For each level, the gaps that are left by that layer and all of those above it.
fn gaps_by_level(layers: [Layer], axis: Axis) -> List<List<Gap>> {
  claim result.size == layers.size
  claim every level in 0..layers.size {
    every gap in result[level] { is_split(layers, level, axis, gap) }
  }

  claim every at: Offset {
    if cuts_through(layers, axis, at) { result[0].any(gap => gap.is_at(at)) }
  }

  // Most cartons are in line with others, so this set stays small however tall the stack is.
  var spans = Set<Span>(), open = List.filled(layers.size, List<Gap>())
  for level in reverse 0..layers.size {
    invariant open.size == layers.size and are_spans_of(spans, layers, level, axis)
    invariant every done in level..layers.size {
      every gap in open[done] { is_split(layers, done, axis, gap) }
    }

    invariant every at: Offset {
      if level == 0 and cuts_through(layers, axis, at) { open[0].any(gap => gap.is_at(at)) }
    }

    add_spans(edit spans, layers[level].cartons, axis)
    prove are_spans_of(spans, layers, level, axis)

    open[level] = gaps_between(spans)
  }

  open
}

fn span_of(carton: Rect, axis: Axis) -> Span {
  Span { start: carton.start(axis), end: carton.end(axis) }
}

spec fn are_spans_of(spans: Set<Span>, layers: [Layer], level: Size, axis: Axis) -> Bool {
  (every above in level..layers.size {
    every carton in layers[above].cartons { spans.has(span_of(carton, axis)) }
  })
    and every span in spans {
      any above in level..layers.size {
        any carton in layers[above].cartons { span == span_of(carton, axis) }
      }
    }
}

fn add_spans(edit spans: Set<Span>, cartons: [Rect], axis: Axis) {
  claim every span: Span {
    spans.has(span)
      == ((old spans).has(span) or any carton in cartons { span == span_of(carton, axis) })
  }

  for carton in cartons { spans.add(span_of(carton, axis)) }
}

fn gaps_between(spans: Set<Span>) -> List<Gap> {
  proved require every span in spans { span.end - span.start >= min_side }

  claim every gap in result {
    gap.near - gap.far <= 10
      and (every span in spans { span.end <= gap.near or gap.far <= span.start })
      and (any span in spans { span.end == gap.near })
      and (any span in spans { span.start == gap.far })
  }

  claim every at: Offset {
    if separates(spans, at) { result.any(gap => gap.is_at(at)) }
  }

  sorted = spans.keys().sorted_by(span => span.start)
  var gaps = List<Gap>(), reach = (sorted.first() else return []).end
  for index, span in sorted {
    invariant every done in sorted[..index] { done.end <= reach }
    invariant any i in 0..max(index, 1) { sorted[i].end == reach }

    // Earlier spans end before a gap, and the sort means that later ones start after it.
    invariant every gap in gaps {
      every each in sorted { each.end <= gap.near or gap.far <= each.start }
    }

    invariant every at: Offset {
      if separates(spans, at) and index > 0 and at <= sorted[index - 1].start {
        gaps.any(gap => gap.is_at(at))
      }
    }

    if reach - span.start <= slack { gaps.push(Gap { near: reach, far: span.start }) }
    reach = max(reach, span.end)
  }

  gaps
}

spec fn separates(spans: Set<Span>, at: Int) -> Bool {
  (every span in spans { span.end <= at + 10 or at <= span.start })
    and (any span in spans { span.end <= at + 10 })
    and (any span in spans { at <= span.start })
}
