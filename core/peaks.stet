// A list of numbers that can raise all of its items from some position on, and find its greatest,
// in logarithmic time.
//
// It's a segment tree over the steps from each item to the next, so raising changes just one leaf.

part proofs/peaks

// A run of steps. Their running total ends at `total`, and first reaches its `peak` at `peak_at`.
data Span { total: Int, peak: Int, peak_at: Size }

// The root is at 1, a span's halves are at twice its position and the next, and the leaves fill the
// second half.
pub type Peaks { spans: List<Span> }
  claim @spans.size % 2 == 0 and doubles_to(1, @spans.size / 2)
  claim every at in 1..@spans.size { is_up_to_date(@spans, at) }

// At least `size` zeros. Any extra ones stay equal to the item before them.
pub fn Peaks.new(size: Size) -> Peaks {
  claim result.size() >= size and every at in 0..result.size() { result.item(at) == 0 }

  var leaves: Size = 1
  while leaves < size {
    proof doubles_further(1, leaves)
    leaves *= 2
  }

  var spans = List.filled(2 * leaves, Span { total: 0, peak: 0, peak_at: 0 })
  for at in 0..leaves { spans[leaves + at].peak_at = at }

  for at in reverse 1..leaves {
    invariant spans.size == 2 * leaves and every span in spans { span.total == 0 }

    spans[at] = join(spans[2 * at], spans[2 * at + 1])
  }

  Peaks { spans }
}

// Adds `amount` to the item at `start`, and to all those after it.
pub fn Peaks.raise_from(edit self, start: Size, amount: Int) {
  claim @size() == (old self).size() and start < @size()
  claim every at in 0..@size() {
    @item(at) == (old self).item(at) + if at >= start { amount } else { 0 }
  }

  var at = @spans.size / 2 + start
  @spans[at].total += amount
  @spans[at].peak += amount
  while at > 1 {
    // Only the span above this one is out of date.
    invariant every other in 1..@spans.size { other == at / 2 or is_up_to_date(@spans, other) }

    at /= 2
    @spans[at] = join(@spans[2 * at], @spans[2 * at + 1])
  }
}

pub fn Peaks.last(self) -> Int {
  claim result == @item(@size() - 1)

  proof root_covers_all(@spans)
  @spans[1].total
}

// The greatest item, and the first position that has it.
pub fn Peaks.peak(self) -> (Int, Size) {
  claim result.1 < @size() and @item(result.1) == result.0
  claim every at in 0..@size() {
    @item(at) <= result.0 and (at >= result.1 or @item(at) < result.0)
  }

  proof root_covers_all(@spans)
  (@spans[1].peak, @spans[1].peak_at)
}

pub spec fn Peaks.size(self) -> Int { @spans.size / 2 }
pub spec fn Peaks.item(self, at: Int) -> Int { total_before(@spans, at + 1) }

fn join(left: Span, right: Span) -> Span {
  total = left.total + right.total
  right_peak = left.total + right.peak
  if right_peak > left.peak {
    Span { total, peak: right_peak, peak_at: right.peak_at }
  } else {
    Span { ..left, total }
  }
}
