import ./helpers { details }

test "a detail is valid just if the dialect allows it" {
  expect details(each(":", "Y", "Q", "Q2", "ABCDEFG8", "Y:9W,U2"))[0].is_valid()
  expect not details(each("y", "2Y", "Y/", "ABCDEFGHI"))[0].is_valid()
  expect not details(each(":12", ":ba", "Y:BA,B-", ":,12"))[0].is_valid()
}
