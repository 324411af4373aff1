fn second(number: Int) -> Moment { Moment.from_seconds(number) }

test "no moment is lost, none is gained beyond the ends, and the room is bounded" (
  numbers: List<u16>,
) {
  var spans = Spans()
  for number in numbers { spans.add(second(number)) }
  expect numbers.all(number => spans.has(second(number))) and spans.spans.size <= max_spans
  expect not spans.has(second((numbers.min() else 0)) - 1ms)
  expect not spans.has(second((numbers.max() else 0)) + 1ms)
}

test "the gap before moments far in the future stays open, however many come on either side" {
  var spans = Spans()
  for i in 0..100 { spans.add(second(i * 60)) }
  for i in 0..100 { spans.add(second(30_000_000 + i * 60)) }
  for i in 100..200 {
    expect not spans.has(second(i * 60))
    spans.add(second(i * 60))
  }

  expect spans.spans.size == max_spans
}
