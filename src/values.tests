test "whole numbers are read as Python's int reads them" {
  expect fit(:any_integer, each("4", "-4", "+04", " 4 ", "1_000", "9".repeat(30))) == :fits
  expect fit(:any_integer, each("", "4.0", "four", "_1", "1__0", "-+4", "0x10")) == :misfits
}

test "other numbers are read as Python's float reads them" {
  expect fit(:any_float, each("4", "4.", ".5", "-1.5E-3", "1_0.0", "Inf", "nan")) == :fits
  expect fit(:any_float, each("", ".", "e5", "1e", "1.2.3", "1,5", "2s")) == :misfits
}

test "choices are compared after conversion" {
  expect fit(:integer_in([4, 7]), "04") == :fits
  expect fit(:text_in(["4", "7"]), "04") == :misfits
  expect fit(:integer_range(1, 5), each("1", "4")) == :fits
  expect fit(:integer_range(1, 5), each("0", "5", "9".repeat(30))) == :misfits
  expect describe(:integer_range(1, 5)) == "a whole number from 1 to 4"
}

expect fit(:custom, "12:00") == :unknown
