test "digits alone are a version's number" {
  (text, version) = each(("7", 7), ("007", 7), ("+7", 7), ("0", 0), ("20270108", 20_270_108))
  expect Point.read(text) == :number(version)
}

test "a date is the last second of that day in UTC" {
  expect Point.read("1970-01-02") == :time(Moment.from_seconds(2 * 86_400 - 1))
  date = each("2027-01-08", "2028-02-29", "1969-12-31", "0000-01-01", "9999-12-31")
  expect Point.read(date)?.text() == "{date}T23:59:59Z"
}

test "any time that history writes is read as that second" (seconds: u32, ms: u16) {
  moment = Moment.from_ms(Int(seconds) * 1_000 + ms % 1_000)
  expect Point.read(time_text(moment)) == :time(Moment.from_seconds(seconds))
}

fn is_refused(texts: [Str]) -> Bool { texts.all(text => Point.read(text) is none) }

test "no other form is a date or a time" {
  expect is_refused(["", "today", "2027-01", "2027-1-8", "8/1/2027", "9223372036854775808"])
  expect is_refused(["27-01-08", "+027-01-08", "12027-01-08", " 2027-01-08", "2027-01-08 "])
  expect is_refused(["2027-01-08T", "2027-01-08Z", "2027-01-08T09:30Z", "2027-01-08T09:30:00"])
  expect is_refused(["2027-01-08 09:30:00Z", "2027-01-08t09:30:00Z", "2027-01-08T09:30:00z"])
  expect is_refused(["2027-01-08T09:30:00+00:00", "2027-01-08T09:30:00+01:00"])
  expect is_refused(["2027-01-08T09:30:00.000Z", "20270108T093000Z"])
}

test "a date has to be on the calendar, and a time on the clock" {
  expect is_refused(["2027-02-30", "2027-02-29", "2100-02-29", "2027-13-01", "2027-01-00"])
  expect is_refused(["2027-02-30T09:30:00Z", "2027-01-08T24:00:00Z", "2027-01-08T25:00:00Z"])
  expect is_refused(["2027-01-08T09:60:00Z", "2016-12-31T23:59:60Z"])
}
