test "a figure gets an exponent if it's tiny or huge" {
  expect [0.0, 0.00004, -0.001, 29.30522, 8.1e37].map(number => number_text(number, 4))
    == ["0", "4.0e-05", "-0.0010", "29.3052", "8.1000e+37"]
}

test "a sum leaves out zeros, and factors of one" {
  expect sum_text([-1, 0, 4, -12, 1].map(factor => Integer.from_int(factor)))
    == "-C1 + 4*C3 - 12*C4 + C5"
}
