// A set of numbers that stays small when they're mostly consecutive.

// The numbers from `start` up to but not including `end`.
pub data Run { start: Size, end: Size } where start < end

pub type RunSet { pub readonly runs: List<Run> = [] }
  // The runs are in order, with a gap between each two.
  claim every j in 0..@runs.size {
    every i in 0..j { @runs[i].end < @runs[j].start }
  }

pub fn RunSet.new() -> RunSet {
  claim result.runs.size == 0

  RunSet {}
}

pub spec fn RunSet.includes(self, number: Int) -> Bool {
  any run in @runs { run.start <= number < run.end }
}

fn RunSet.run_around(self, number: Size) -> Run? {
  claim (result is not none) == @includes(number)
  claim if result is some(run) { @runs.has(run) and run.start <= number < run.end }

  run = try @runs.get(@runs.partition_point(each => each.end <= number))
  if run.start <= number { run } else { none }
}

// Returns whether a RunSet with these runs has every number of this one.
pub fn Run.is_within(self, runs: [Run]) -> Bool {
  runs.get(runs.partition_point(each => each.end <= @start)) is some(run)
    and run.start <= @start
    and @end <= run.end
}

pub proof fn within_means_included(run: Run, set: RunSet) {
  claim run.is_within(set.runs) == every number: Size {
    if run.start <= number < run.end { set.includes(number) }
  }
}

pub fn RunSet.add(edit self, number: Size) {
  claim every other: Size {
    @includes(other) == (other == number or (old self).includes(other))
  }

  if @run_around(number) is not none { return }
  at = @runs.partition_point(run => run.end <= number)
  joins_previous = at > 0 and @runs[at - 1].end == number
  joins_next = at < @runs.size and @runs[at].start == number + 1
  if joins_previous and joins_next {
    @runs[at - 1] = Run { start: @runs[at - 1].start, end: @runs[at].end }
    @runs.remove(at)
  } else if joins_previous {
    @runs[at - 1] = Run { start: @runs[at - 1].start, end: number + 1 }
  } else if joins_next {
    @runs[at] = Run { start: number, end: @runs[at].end }
  } else {
    @runs.insert(at, Run { start: number, end: number + 1 })
  }
}

// Returns the numbers that are here and not in `other`, in order. Once it has `limit` of them, it
// stops before the next one that `is_boundary` accepts.
pub fn RunSet.missing_from(
  self,
  other: RunSet,
  limit: Size,
  is_boundary: fn(Size) -> Bool,
) -> List<Size> {
  claim every i in limit..result.size { not is_boundary(result[i]) }
  claim every number in result { @includes(number) and not other.includes(number) }
  claim result.size >= limit or every number: Size {
    if @includes(number) and not other.includes(number) { result.has(number) }
  }

  claim every a: Size {
    every b: Size {
      if b == a + 1
          and @is_missing_from(other, a)
          and @is_missing_from(other, b)
          and not is_boundary(b) {
        stay_together(result, a, b)
      }
    }
  }

  var missing = List<Size>()
  for run in @runs {
    var number = run.start
    while number < run.end {
      invariant run.start <= number and @are_missing_below(other, min(number, run.end), missing)

      if other.run_around(number) is some(shared) {
        number = shared.end
      } else {
        if missing.size >= limit and is_boundary(number) { return missing }
        missing.push(number)
        number += 1
      }
    }
  }

  missing
}

// Each `a` has a `b` right after it, and each `b` has an `a` right before it.
pub spec fn stay_together<T: Exact + Equal>(items: [T], a: T, b: T) -> Bool {
  every i, item in items {
    (item != a or (i + 1 < items.size and items[i + 1] == b))
      and (item != b or (i > 0 and items[i - 1] == a))
  }
}

spec fn RunSet.is_missing_from(self, other: RunSet, number: Int) -> Bool {
  @includes(number) and not other.includes(number)
}

// They're all the missing numbers below `end`, in order.
spec fn RunSet.are_missing_below(self, other: RunSet, end: Int, numbers: [Size]) -> Bool {
  (every j in 0..numbers.size {
    every i in 0..j { numbers[i] < numbers[j] }
  })
    and (every each in numbers { each < end and @is_missing_from(other, each) })
    and every each: Size {
      if each < end and @is_missing_from(other, each) { numbers.has(each) }
    }
}

// There's only one way to write a set as runs, so `==` compares the numbers in two sets.
pub proof fn same_numbers_same_runs(a: RunSet, b: RunSet) {
  require every number: Size { a.includes(number) == b.includes(number) }
  claim a == b

  start_alike(a, b, min(a.runs.size, b.runs.size))
}

proof fn start_alike(a: RunSet, b: RunSet, count: Int) {
  require every number: Size { a.includes(number) == b.includes(number) }
  require 0 <= count <= min(a.runs.size, b.runs.size)
  claim every i in 0..count { a.runs[i] == b.runs[i] }

  if count > 0 {
    start_alike(a, b, count - 1)

    // Each run starts at the first number that's left, and ends at the first gap after that.
    prove a.runs[count - 1].start == b.runs[count - 1].start
  }
}
