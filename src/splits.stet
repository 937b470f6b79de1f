// Finds straight vertical splits: planes right across the stack that no carton bridges.
import ./geometry { Axis, Offset, Rect }
import ./layer { Layer }

// Offsets along one axis. Where cartons touch, the gap between them has its start at its end.
pub data Span { start: Int, end: Int }

// The split is open from the top of the stack down to the bottom of the layer at `level`. So one at
// level 0 goes all the way through.
pub data Split { axis: Axis, gap: Span, level: Size }

// Every carton from `level` upward is on one side of the gap or the other, and the two sides reach
// past each other by 10 mm at most.
pub spec fn is_unbridged(layers: [Layer], level: Size, axis: Axis, gap: Span) -> Bool {
  gap.start - gap.end <= 10 and every above in level..layers.size {
    every carton in layers[above].cartons {
      carton.end(axis) <= gap.start or gap.end <= carton.start(axis)
    }
  }
}

// No carton sticks out on both sides of the 10 mm strip that starts at this offset, and there are
// cartons on each side of it.
pub spec fn cuts_through(layers: [Layer], axis: Axis, at: Offset) -> Bool {
  is_unbridged(layers, 0, axis, Span { start: at + 10, end: at })
    and (any layer in layers {
      any carton in layer.cartons { carton.end(axis) <= at + 10 }
    })
    and (any layer in layers {
      any carton in layer.cartons { at <= carton.start(axis) }
    })
}

// Every split that goes all the way through, and then those that part at least two layers at the
// top. Each is given once, at its full depth.
pub fn along(layers: [Layer], axis: Axis) -> List<Split> {
  claim every split in result {
    split.axis == axis and is_unbridged(layers, split.level, axis, split.gap)
  }

  claim every at: Offset {
    if cuts_through(layers, axis, at) {
      result.any(split => split.level == 0 and split.gap.start - 10 <= at <= split.gap.end)
    }
  }

  if layers.is_empty() { return [] }
  open = gaps_by_level(layers, axis)
  var found = open[0].map(gap => Split { axis, gap, level: 0 })
  for level in 1..layers.size - 1 {
    for gap in open[level] {
      parts_layer_above = open[level + 1].any(higher => higher.contains(gap))
      if parts_layer_above and not found.any(deeper => gap.contains(deeper.gap)) {
        found.push(Split { axis, gap, level })
      }
    }
  }

  found
}

fn Span.contains(self, other: Span) -> Bool { @start <= other.start and other.end <= @end }

// For each level, the gaps that are left by that layer and all of those above it.
fn gaps_by_level(layers: [Layer], axis: Axis) -> List<List<Span>> {
  claim result.size == layers.size
  claim every level in 0..layers.size {
    every gap in result[level] { is_unbridged(layers, level, axis, gap) }
  }

  claim every at: Offset {
    if cuts_through(layers, axis, at) { result[0].any(gap => gap.start <= at <= gap.end) }
  }

  // Most cartons are in line with others, so this set stays small however tall the stack is.
  var spans = Set<Span>(), open = List.filled(layers.size, List<Span>())
  for level in reverse 0..layers.size {
    invariant open.size == layers.size and are_spans_of(spans, layers, level, axis)
    invariant every done in level..layers.size {
      every gap in open[done] { is_unbridged(layers, done, axis, gap) }
    }

    invariant every at: Offset {
      if level == 0 and cuts_through(layers, axis, at) {
        open[0].any(gap => gap.start <= at <= gap.end)
      }
    }

    add_spans(edit spans, layers[level].cartons, axis)
    prove are_spans_of(spans, layers, level, axis)

    open[level] = gaps_between(spans)
  }

  open
}

fn span_of(carton: Rect, axis: Axis) -> Span {
  Span { start: carton.start(axis), end: carton.end(axis) }
}

spec fn are_spans_of(spans: Set<Span>, layers: [Layer], level: Size, axis: Axis) -> Bool {
  (every above in level..layers.size {
    every carton in layers[above].cartons { spans.has(span_of(carton, axis)) }
  })
    and every span in spans {
      any above in level..layers.size {
        any carton in layers[above].cartons { span == span_of(carton, axis) }
      }
    }
}

fn add_spans(edit spans: Set<Span>, cartons: [Rect], axis: Axis) {
  claim every span: Span {
    spans.has(span)
      == ((old spans).has(span) or any carton in cartons { span == span_of(carton, axis) })
  }

  for carton in cartons { spans.add(span_of(carton, axis)) }
}

fn gaps_between(spans: Set<Span>) -> List<Span> {
  proved require every span in spans { span.start < span.end }

  claim every gap in result {
    every span in spans { span.end <= gap.start or gap.end <= span.start }
  }

  claim every at: Offset {
    if separates(spans, at) { result.any(gap => gap.start <= at <= gap.end) }
  }

  sorted = spans.keys().sorted_by(span => span.start)
  var gaps = List<Span>(), reach = (sorted.first() else return []).end
  for index, span in sorted {
    invariant every done in sorted[..index] { done.end <= reach }
    invariant any i in 0..max(index, 1) { sorted[i].end == reach }

    // Earlier spans end before a gap, and the sort means that later ones start after it.
    invariant every gap in gaps {
      every each in sorted { each.end <= gap.start or gap.end <= each.start }
    }

    invariant every at: Offset {
      if separates(spans, at) and index > 0 and at <= sorted[index - 1].start {
        gaps.any(gap => gap.start <= at <= gap.end)
      }
    }

    if reach <= span.start { gaps.push(Span { start: reach, end: span.start }) }
    reach = max(reach, span.end)
  }

  gaps
}

spec fn separates(spans: Set<Span>, at: Int) -> Bool {
  (every span in spans { span.end <= at or at <= span.start })
    and (any span in spans { span.end <= at })
    and (any span in spans { at <= span.start })
}
