test "a number may have a minus, leading zeros, and a point followed by zeros" {
  expect widest.parse(each("7", "007", "7.0", "07.000", "0".repeat(40) + "7")) == 7
  expect widest.parse(each("-7", "-007.00")) == -7
  expect widest.parse(each("0", "-0", "-0.0")) == 0
}

test "nothing else is a number" {
  expect widest.parse(each("+7", " 7", "7 ", "7\n", "- 7", "--7", "7-", "-", "", "−7", "٧")) is none
  expect widest.parse(each("7.", ".0", "-.0", "7.5", "7.01", "7.0.0", "7.0 ", "7,0")) is none
  expect widest.parse(each("1e1", "7.0e0", "0x7", "1_000", "1,000", "7;8")) is none
}

test "a number has to be in range, however large it is" {
  expect widest.parse("1000000000") == widest.max and widest.parse("-1000000000") == widest.min
  expect widest.parse(each("1000000001", "-1000000001", "18446744073709551623")) is none
}

fn range(min: Int, max: Int) -> Range { Range { min, max } }

test "a range is cut wherever a part starts or ends" {
  expect Scale(range(5, 5), []).bands == [range(5, 5)]
  expect Scale(range(0, 120), [range(65, 120), range(0, 17), range(60, 70), range(0, 17)]).bands
    == [range(0, 17), range(18, 59), range(60, 64), range(65, 70), range(71, 120)]
}

test "a number's band is found at either end of it" {
  scale = Scale(widest, [range(0, 0)])
  expect scale.band_of(each("-1000000000", "-1")) == 0
  expect scale.band_of("0") == 1
  expect scale.band_of(each("1", "1000000000")) == 2
  expect scale.band_of(each("1000000001", "x")) is none
}

test "consecutive numbers are joined" {
  expect runs([]).is_empty()
  expect runs([0, 1, 2, 4, 6, 7]) == [range(0, 2), range(4, 4), range(6, 7)]
}
