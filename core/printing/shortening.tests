import random

test "a row is shortened only if it takes more than 60 columns" {
  row = each("", "a".repeat(60), "漢".repeat(30), "e\u{301}".repeat(60))
  expect shorten(row, false) == row
  expect shorten("a".repeat(61), false) == "{"a".repeat(57)}..."
  expect shorten("漢".repeat(31), false) == "{"漢".repeat(28)}..."
}

test "an escape is kept whole, or left out" {
  escape = each(`\n`, `\\`, `\"`, `\x09`, `\u{a0}`, `\u{2028}`)
  start = "a".repeat(each(48..=57))
  kept = if start.size + escape.size > 57 { start } else { "{start}{escape}".pad_end(57, 'b') }
  expect shorten("{start}{escape}{"b".repeat(20)}", true) == "{kept}..."
}

test "a backslash is like any other character in a row with no escapes" {
  expect shorten(`\`.repeat(70), false) == "{`\`.repeat(57)}..."
  expect shorten(`\`.repeat(70), true) == "{`\`.repeat(56)}..."
}

test "a row keeps as many whole characters and escapes as fit" (seed: u32) {
  var rng = random.new(seed)

  // Some of these would continue an escape, and the others are made of several code points.
  kinds: List<(Text, Int)> = [
    ("x", 1),
    ("u", 1),
    ("}", 1),
    ("漢", 2),
    ("\u{200b}", 0),
    ("e\u{301}\u{323}", 1),
    ("\u{915}\u{93f}", 2),
    ("\u{1f1f3}\u{1f1f4}", 2),
    ("\u{2764}\u{fe0f}", 2),
    ("\u{1f468}\u{200d}\u{1f469}\u{200d}\u{1f467}", 2),
    (`\\`, 2),
    (`\x09`, 4),
    (`\u{3000}`, 8),
    ("\\n\u{93f}", 3),
    ("\u{600}\\\\", 2),
  ]
  pieces = List.filled_by(15 + rng.below(30), _ => kinds[rng.below(kinds.size)])

  var row = "", start = "", columns = 0
  for (piece, width) in pieces {
    row.add(piece)
    columns += width
    if columns <= 57 { start.add(piece) }
  }

  expect shorten(row, true) == if columns <= 60 { row } else { "{start}..." }
}
