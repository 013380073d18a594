fn utc(text: Str) -> Moment { time.parse("{text}:00Z") else never }

test "the day changes at midnight in Lagos, an hour before it does in UTC" {
  expect day_text(utc("2027-12-31T22:59")) == "Fri 31 Dec 2027"
  expect day_text(utc("2027-12-31T23:00")) == "Sat 1 Jan 2028"
}

test "hours are written for a twelve-hour clock" {
  expect hours_text(utc("2027-03-06T08:05"), utc("2027-03-06T11:00")) == "9:05am to 12pm"
  expect hours_text(utc("2027-03-06T17:00"), utc("2027-03-06T23:30")) == "6pm to 12:30am next day"
}
