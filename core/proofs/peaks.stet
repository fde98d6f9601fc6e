// Each span of the tree sums up the leaves below it.

part of peaks

// The total of the steps before this position.
spec fn total_before(spans: [Span], end: Int) -> Int {
  decreases end

  if end <= 0 { return 0 }
  total_before(spans, end - 1) + (spans.get(spans.size / 2 + end - 1)?.total else 0)
}

spec fn is_up_to_date(spans: [Span], at: Int) -> Bool {
  require 1 <= at < spans.size

  span = spans[at]
  if at >= spans.size / 2 {
    return span.peak == span.total and span.peak_at == at - spans.size / 2
  }

  (left, right) = (spans[2 * at], spans[2 * at + 1])
  span.total == left.total + right.total
    and span.peak == max(left.peak, left.total + right.peak)
    and span.peak_at == if span.peak == left.peak { left.peak_at } else { right.peak_at }
}

spec fn doubles_to(from: Int, to: Int) -> Bool {
  decreases to - from

  from >= 1 and (from == to or (from < to and doubles_to(2 * from, to)))
}

proof fn doubles_further(from: Int, to: Int) {
  require doubles_to(from, to)
  decreases to - from
  claim doubles_to(from, 2 * to)

  if from < to { doubles_further(2 * from, to) }
}

// The position of the first leaf below a span. `level` is the first span that's as deep as it.
spec fn first_leaf(at: Int, level: Int, leaves: Int) -> Int {
  decreases leaves - level

  if 1 <= level < leaves { first_leaf(2 * at, 2 * level, leaves) } else { at - leaves }
}

spec fn covers(spans: [Span], span: Span, start: Int, end: Int) -> Bool {
  base = total_before(spans, start)
  start <= span.peak_at < end
    and base + span.total == total_before(spans, end)
    and base + span.peak == total_before(spans, span.peak_at + 1)
    and every after in start + 1..=end {
      total_before(spans, after) <= base + span.peak
        and (after > span.peak_at or total_before(spans, after) < base + span.peak)
    }
}

proof fn span_covers_its_leaves(spans: [Span], at: Int, level: Int) {
  spec leaves = spans.size / 2

  require doubles_to(level, leaves), level <= at < 2 * level
  require every other in 1..spans.size { is_up_to_date(spans, other) }
  decreases leaves - level

  claim covers(spans, spans[at], first_leaf(at, level, leaves), first_leaf(at + 1, level, leaves))

  if level < leaves {
    span_covers_its_leaves(spans, 2 * at, 2 * level)
    span_covers_its_leaves(spans, 2 * at + 1, 2 * level)
  }
}

proof fn level_covers_all(level: Int, leaves: Int) {
  require doubles_to(level, leaves)
  decreases leaves - level
  claim first_leaf(level, level, leaves) == 0 and first_leaf(2 * level, level, leaves) == leaves

  if level < leaves { level_covers_all(2 * level, leaves) }
}

proof fn root_covers_all(spans: [Span]) {
  require doubles_to(1, spans.size / 2)
  require every at in 1..spans.size { is_up_to_date(spans, at) }
  claim spans.size >= 2 and covers(spans, spans[1], 0, spans.size / 2)

  span_covers_its_leaves(spans, 1, 1)
  level_covers_all(1, spans.size / 2)
}
