// Finds where returned values go on from an answer, or lead up to it, as a page does if its offset
// is wrong.

import ../matching

// Gives a row to each returned value in the longest overlap with an answer, at either end. Where
// nothing ties, an offset that's out by n leaves at most n values on each side outside it.
pub fn keep_longest<Value: Key + Copy + Owned>(
  values: [Value],
  returned: [Value],
  answer: [Size],
) -> List<Size?> {
  claim matching.are_rows_for(result, values, returned)

  shown = answer.map(id => values[id])
  (too_late, too_early) = (longest(shown, returned), longest(returned, shown))
  if too_late >= too_early {
    return matching.hand_out(answer.last_items(too_late), values, returned)
  }

  before = returned.size - too_early
  List<Size?>.filled(before, none)
    + matching.hand_out(answer[..too_early], values, returned[before..])
}

// The most items that both end `front` and start `back`. It's Knuth, Morris and Pratt's search, so
// it takes linear time.
fn longest<T: Equal>(front: [T], back: [T]) -> Size {
  // Item n is the next longest overlap of any list that overlaps `back` by n.
  var shorter: List<Size> = [0, 0]
  for at in 1..back.size { shorter.push(extended(shorter[at], back[at], back, shorter)) }

  var size: Size = 0
  for item in front { size = extended(size, item, back, shorter) }
  size
}

// A list's overlap with `back`, if it was `size` before this item was added.
fn extended<T: Equal>(size: Size, item: T, back: [T], shorter: [Size]) -> Size {
  var kept = size
  while kept == back.size or back[kept] != item {
    if kept == 0 { return 0 }
    kept = shorter[kept]
  }

  kept + 1
}
