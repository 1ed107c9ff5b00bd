const widest = Range { min: -limit, max: limit }

test "a number may have a minus, leading zeros, and a point followed by zeros" {
  expect widest.parse(each("7", "007", "7.0", "07.000", "0".repeat(40) + "7")) == 7
  expect widest.parse(each("-7", "-007.00")) == -7
  expect widest.parse(each("0", "-0", "-0.0")) == 0
}

test "nothing else is a number" {
  expect widest.parse(each("+7", " 7", "7 ", "7\n", "- 7", "--7", "7-", "-", "", "−7", "٧")) is none
  expect widest.parse(each("7.", ".0", "-.0", "7.5", "7.01", "7.0.0", "7.0 ", "7,0")) is none
  expect widest.parse(each("1e1", "7.0e0", "0x7", "1_000", "1,000", "7;8")) is none
}

test "a number has to be in range, however large it is" {
  expect widest.parse("1000000000") == limit and widest.parse("-1000000000") == -limit
  expect widest.parse(each("1000000001", "-1000000001", "18446744073709551623")) is none
}
