pub fn date(text: Str) -> Date { Date.parse(text) else panic("a test's date is valid") }

expect not has_reached(date("2020-06-15"), 7, date("2027-06-14"))
expect has_reached(date("2020-06-15"), 7, date("2027-06-15"))
expect birthday(date("9990-01-01"), 18) is none

test "a leap day's child has a birthday every year" {
  born = date("2020-02-29")
  expect not has_reached(born, 7, date("2027-02-28"))
  expect birthday(born, 7) == date("2027-03-01")
  expect birthday(born, 8) == date("2028-02-29")
}
