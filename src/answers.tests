test "each range includes its ends, and no more" {
  expect nominal("1") == 1 and nominal("20000") == 20_000
  expect nominal(each("0.9999", "20000.0001")) is none
  expect temperature("0") == 0 and temperature("40") == 40
  expect temperature(each("-0.01", "40.01")) is none
  expect pressure("600") == 600 and pressure("1100") == 1100
  expect pressure(each("599.99", "1100.01", "101.3")) is none
  expect humidity("0") == 0 and humidity("100") == 100
  expect humidity(each("-0.01", "100.01")) is none
  expect reading("0") == 0 and reading("100000") == 100_000
  expect reading(each("-0.0001", "100000.0001")) is none
}

test "a reading is never rounded or guessed at" {
  expect reading("99.8125") == 99.8125
  expect reading(each("", "99.81255", "99,8", "99.8 mg", "9 9", "nan", "inf", "1e999")) is none
}

test "a blank is a loss, up to the limit" {
  expect blank("-0.02", 1) == 0.02 and blank("0", 1) == 0 and blank("-0.00", 1) == 0
  expect blank("-1", 1) == 1
  expect blank(each("0.02", "-1.0001", "-100000.0001", "-922337203685477.5808"), 1) is none
}

test "no ID can shift a certificate's columns or run as a formula" {
  expect pipette("Größe 7/B-2") == "Größe 7/B-2"
  expect pipette(each("", "a\nb", "a\u{1b}[2J", "a,b", "a;=b", "a\"b")) is none
  expect pipette(each("=1", "+a", "-a", "@a")) is none
}

test "two to five test volumes are taken, in the order typed" {
  expect test_volumes("100 50 10", 100) == [100, 50, 10]
  expect test_volumes("30   100.0", 100) == [30, 100]
  expect test_volumes("10 99.9999 100 10.0001 50", 100) == [10, 99.9999, 100, 10.0001, 50]
  expect test_volumes("1 0.1", 1) == [1, 0.1]
}

test "any other list of test volumes is refused" {
  expect test_volumes(each("", "100", "100 80 60 40 20 10", "50 10"), 100) is none
  expect test_volumes(each("100 100", "100 50 50.0", "50 100 50"), 100) is none
  expect test_volumes(each("100 9.9999", "100 100.0001", "100 0", "100 -50"), 100) is none
  expect test_volumes(each("100 50.00001", "100, 50", "100\t50", "100 50 µL"), 100) is none
}

test "a tenth of the nominal volume isn't rounded down" {
  expect test_volumes("1.0001 0.1", 1.0001) is none
  expect test_volumes("1.0001 0.1001", 1.0001) == [1.0001, 0.1001]
}

test "only s and same ask for a repeat, with or without capitals" {
  expect is_repeat(each("s", "S", "same", "Same", "SAME", "sAmE"))
  expect not is_repeat(each("", "ss", "sa", "sam", "sames", "s 1", "-s", "ſ", "w", "0"))
}
