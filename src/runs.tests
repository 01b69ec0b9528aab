type Small = Size where it < 12

fn set_of(numbers: [Small]) -> RunSet {
  var set = RunSet.new()
  for number in numbers { set.add(number) }
  set
}

test "filling a gap joins the runs on each side" {
  expect set_of([5, 1, 2, 4]).runs == [Run { start: 1, end: 3 }, Run { start: 4, end: 6 }]
  expect set_of([5, 1, 2, 4, 3, 3]).runs == [Run { start: 1, end: 6 }]
}

test "what's missing matches a plain list" (ours: List<Small>, theirs: List<Small>, limit: Small) {
  var expected = List<Size>()
  for number in 0..12 {
    if ours.has(number) and not theirs.has(number) { expected.push(number) }
  }

  step = each(1, 3)
  var count: Size = limit
  while expected.get(count) is some(number) and number % step != 0 { count += 1 }
  expect set_of(ours).missing_from(set_of(theirs), limit, number => number % step == 0)
    == expected.first_items(count)
}

test "a run is within a set exactly if all of its numbers are" (numbers: List<Small>) {
  (start, size) = (each(0..12), each(1..5))
  expect Run { start, end: start + size }.is_within(set_of(numbers).runs)
    == (Set.of(numbers).count(number => start <= number < start + size) == size)
}
