test "the overlapping ranges are found, in order" (ranges: List<(u8, u8)>, start: u8, end: u8) {
  var spans = Spans(), expected = List<Int>(), found = List<Int>()
  spans.push(0, 999)
  spans.clear()
  for k, (from, to) in ranges + ranges {
    spans.push(from, to)
    if from < end and to > start { expected.push(k) }
  }

  spans.each_overlapping(start, end, at => found.push(at))
  expect found == expected
}
