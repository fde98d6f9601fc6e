test "the overlap is the longest end of one list that starts the other" (
  front: List<Bool>,
  back: List<Bool>,
) {
  size = longest(front, back)
  expect front.ends_with(back[..size])
  for more in size + 1..=back.size { expect not front.ends_with(back[..more]) }
}

test "a match that breaks off falls back on a shorter one" {
  expect longest("aabaabaa".bytes, "aabaaab".bytes) == 5
  expect longest("aaaa".bytes, "aa".bytes) == 2
  expect longest("ab".bytes, "".bytes) == 0
}
