// Whole numbers, as a respondent writes them and as a questionnaire divides them up.
import json { Json }

// How far from zero a question's range may go.
pub const limit = 1_000_000_000

// Both ends are included.
pub data Range is Json { min: Int, max: Int }

pub fn Range.has(self, number: Int) -> Bool { @min <= number <= @max }

// The number that a cell spells: an optional minus, digits, and optionally a point and zeros.
pub spec fn number_in(cell: [u8]) -> Int? {
  (whole, fraction) = cell.cut('.')
  if fraction is some(zeros) and (zeros.size == 0 or any digit in zeros { digit != '0' }) {
    return none
  }

  if whole.starts_with("+") { none } else { parsed_int(whole) }
}

pub spec fn is_between(cell: [u8], low: Int, high: Int) -> Bool {
  number_in(cell) is some(number) and low <= number <= high
}

// Returns none if the cell isn't a number in this range.
pub fn Range.parse(self, cell: Str) -> Int? {
  claim (result is not none) == is_between(cell, @min, @max)
  claim if result is some(number) { number_in(cell) == number }

  (whole, fraction) = cell.cut('.')
  if fraction is some(zeros) and (zeros.is_empty() or zeros.bytes.any(digit => digit != '0')) {
    return none
  }

  if whole.starts_with("+") { return none }
  number = try whole.to_int()
  if @has(number) { number } else { none }
}
