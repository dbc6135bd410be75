import ./samples { gps }

fn members(texts: [Text], limit: Limit = 10) -> List<List<Int>> {
  check_spelling(texts)
  read_draft(texts, gps(), limit).members
}

test "the members are those that are named, in their order" {
  expect members([]) == []
  expect members(["1,-1,0", "0,1,-1", "+1,0,-0"]) == [[1, -1, 0], [0, 1, -1], [1, 0, 0]]
}

test "it's the frequency that's made positive, and not the first coefficient" {
  expect members(["-1,1,0"]) == [[1, -1, 0]]
  expect members([each("-6,1,7", "6,-1,-7")]) == [[-6, 1, 7]]
}

test "anything but whole numbers and commas is refused" {
  text = each("", ",,", "1,-1,0,", "1,,0", "1,-1.5,0", "1.0,0,0", "1, -1, 0")
  expect members([text]) fails :bad_first(_, :not_numbers)
}

test "there has to be one number for each signal" {
  expect members([each("1,-1", "1,-1,0,0")]) fails :bad_first(_, :wrong_count)
}

test "a coefficient may reach the limit, but not pass it" {
  expect members(["0,24,-23"], 24) == [[0, 24, -23]]
  text = each("0,24,-23", "0,-24,23", "-9223372036854775808,0,0")
  expect members([text], 23) fails :bad_first(_, :beyond_limit)
}

test "a coefficient may have any number of digits" {
  digits = "9".repeat(each(19, 20, 6000))
  expect members(["0,{each("", "+", "-")}{digits},1"]) fails :bad_first(_, :beyond_limit)
  expect members([each("{digits}x,0,0", "{digits},x,0")]) fails :bad_first(_, :not_numbers)
  expect members(["{digits},0"]) fails :bad_first(_, :wrong_count)
  expect members(["{"0".repeat(30)}1,0,0"]) == [[1, 0, 0]]
}

test "a combination needs a wavelength" {
  expect members([each("0,0,0", "0,23,-24")], 24) fails :bad_first(_, :no_wavelength)
}

test "a combination is named only once, with either sign" {
  expect members(["1,-1,0", "0,1,-1", each("1,-1,0", "-1,1,0")]) fails :bad_first(_, :repeated)
}

test "the first combination that leaves no set is the one that's refused" {
  expect members(["2,-2,0", "0,1,-1"]) fails :bad_first(some("2,-2,0"), :no_set)
  expect members(["1,-1,0", "1,1,0"]) fails :bad_first(some("1,1,0"), :no_set)
  expect members(["0,1,-1", "1,-1,0", "1,0,-1"]) fails :bad_first(some("1,0,-1"), :no_set)
}

test "there can't be more members than signals" {
  expect members(["1,0,0", "0,1,0", "0,0,1", "1,-1,0"]) fails :bad_first(some("1,-1,0"), :too_many)
}
