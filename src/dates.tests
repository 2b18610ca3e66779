test "a date is a day and a month, with or without a year, or three numbers" {
  date = each(
    "8 Jan",
    "Jan 8",
    "08 JANUARY",
    "september 30",
    "31 dec 2027",
    "May 1 2027",
    "2027-01-08",
    "8/1/27",
    " 8  Jan ",
  )
  expect strip("unit price {date}") == "unit price"
  expect strip("unit price\n{date}") == "unit price"
  expect strip(date) == ""
}

test "nothing else is a date" {
  ending = each(
    "",
    "10",
    "2027",
    "Jan",
    "Jan 2027",
    "0 Jan",
    "32 Jan",
    "+8 Jan",
    "8 Janu",
    "8 Sept",
    "8 Jan 202",
    "8Jan",
    "8 Jan net",
    "1/2",
    "1-2-3-4",
    "1--3",
    "a-1-2",
    "8.1.2027",
    "2027-01-08 2027",
    "8 März",
  )
  expect strip("price {ending}") is none
  expect strip("price8 Jan") is none
}

test "only the last date is taken off" {
  expect strip("price 1 Jan to 8 Jan") == "price 1 Jan to"
  expect strip("box of 12 May 8") == "box of 12"
}

test "any heading gets its date taken off again" (heading: Text) {
  expect strip("{heading} 8 Jan") == heading.trim_end()
}
