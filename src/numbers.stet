// Whole numbers, as a respondent writes them and as a questionnaire divides them up.
import json { Json }

// Both ends are included.
pub data Range is Json { min: Int, max: Int }

// No question's range may go beyond this.
pub const widest = Range { min: -1_000_000_000, max: 1_000_000_000 }

pub fn Range.has(self, number: Int) -> Bool { @min <= number <= @max }

// The number that a cell spells: an optional minus, digits, and optionally a point and zeros.
pub spec fn number_in(cell: [u8]) -> Int? {
  (whole, fraction) = cell.cut('.')
  if fraction is some(zeros) and (zeros.size == 0 or any digit in zeros { digit != '0' }) {
    return none
  }

  if whole.starts_with("+") { none } else { parsed_int(whole) }
}

pub spec fn is_between(cell: [u8], low: Int, high: Int) -> Bool {
  number_in(cell) is some(number) and low <= number <= high
}

// Returns none if the cell isn't a number in this range.
pub fn Range.parse(self, cell: Str) -> Int? {
  claim (result is not none) == is_between(cell, @min, @max)
  claim if result is some(number) { number_in(cell) == number }

  (whole, fraction) = cell.cut('.')
  if fraction is some(zeros) and (zeros.is_empty() or zeros.bytes.any(digit => digit != '0')) {
    return none
  }

  if whole.starts_with("+") { return none }
  number = try whole.to_int()
  if @has(number) { number } else { none }
}

// A question's range, divided into bands that ascend and leave no gaps.
pub type Scale { pub readonly whole: Range, pub readonly bands: List<Range> }
  claim are_bands(@whole, @bands)

pub spec fn are_bands(whole: Range, bands: [Range]) -> Bool {
  bands.size > 0
    and bands[0].min == whole.min
    and bands[bands.size - 1].max == whole.max
    and (every at in 1..bands.size { bands[at].min == bands[at - 1].max + 1 })
    and every at, band in bands {
      band.min <= band.max and every earlier in 0..at { bands[earlier].max < band.min }
    }
}

// Whether it's in order, and lies within `outer`.
pub fn Range.is_within(self, outer: Range) -> Bool { outer.min <= @min <= @max <= outer.max }

// Whether `part` has all of each band or none of it.
pub spec fn Scale.respects(self, part: Range) -> Bool {
  every band in @bands {
    band.is_within(part) or band.max < part.min or part.max < band.min
  }
}

// Cuts `whole` wherever one of `parts` starts or ends.
pub fn Scale.new(whole: Range, parts: [Range]) -> Scale {
  proved require whole.is_within(widest), every part in parts { part.is_within(whole) }
  claim result.whole == whole and every part in parts { result.respects(part) }

  // Each edge is where a band starts, but for the last.
  var edges: List<Int> = [whole.min, whole.max + 1]
  for at, part in parts {
    invariant edges.size == 2 + 2 * at and edges[0] == whole.min and edges[1] == whole.max + 1
    invariant every edge in edges { whole.min <= edge <= whole.max + 1 }
    invariant every done in parts[..at] { edges.has(done.min) and edges.has(done.max + 1) }

    edges.extend([part.min, part.max + 1])
  }

  edges.sort()
  edges.dedup()
  prove every edge in edges { whole.min <= edge <= whole.max + 1 }
  prove every part in parts { edges.has(part.min) and edges.has(part.max + 1) }
  prove every at, edge in edges {
    every earlier in 0..at { edges[earlier] < edge }
  }

  bands = List.filled_by(edges.size - 1, at => Range { min: edges[at], max: edges[at + 1] - 1 })
  Scale { whole, bands }
}

// Returns which band the cell's number is in, or none if it isn't one of the scale's.
pub fn Scale.band_of(self, cell: Str) -> Size? {
  claim (result is not none) == is_between(cell, @whole.min, @whole.max)
  claim if result is some(at) {
    at < @bands.size and is_between(cell, @bands[at].min, @bands[at].max)
  }

  number = try @whole.parse(cell)
  @bands.partition_point(band => band.max < number)
}

// Joins each run of consecutive numbers into a range.
pub fn runs(numbers: [Size]) -> List<Range> {
  claim every number: Int {
    (any run in result { run.has(number) }) == any each in numbers { each == number }
  }

  claim every run in result { run.min <= run.max }

  var found = List<Range>()
  for number in numbers {
    if edit found.last() is some(run) and run.max + 1 == number {
      run.max = number
    } else {
      found.push(Range { min: number, max: number })
    }
  }

  found
}
