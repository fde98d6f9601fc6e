test "it agrees with a plain list" (last_index: u8, raises: List<(u8, i8)>) {
  size = Int(last_index) + 1
  var peaks = Peaks(size), plain = List.filled(size, 0)
  for (pick, amount) in raises {
    start = Int(pick) % size
    peaks.raise_from(start, amount)
    for at in start..size { plain[at] += amount }

    (peak, peak_at) = peaks.peak()
    expect plain.max() == peak and plain.find(peak) == peak_at
    expect plain.last() == peaks.last()
  }
}
