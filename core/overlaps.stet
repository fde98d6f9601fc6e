// Finds where one list could go on from another, as a later page does from an earlier one.

// The most items that both end `front` and start `back`. It's Knuth, Morris and Pratt's search, so
// it takes linear time.
pub fn longest<T: Equal>(front: [T], back: [T]) -> Size {
  // Item n is the next longest overlap of any list that overlaps `back` by n.
  var shorter: List<Size> = [0, 0]
  for at in 1..back.size { shorter.push(extended(shorter[at], back[at], back, shorter)) }

  var size: Size = 0
  for item in front { size = extended(size, item, back, shorter) }
  size
}

// A list's overlap with `back`, if it was `size` before this item was added.
fn extended<T: Equal>(size: Size, item: T, back: [T], shorter: [Size]) -> Size {
  var kept = size
  while kept == back.size or back[kept] != item {
    if kept == 0 { return 0 }
    kept = shorter[kept]
  }

  kept + 1
}
