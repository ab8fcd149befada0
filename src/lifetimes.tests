fn date(text: Str) -> Date { Date.parse(text) else panic("that's a date") }

// The usual lifetimes on a day, as (preferred, valid) in days, for a cutover on 1 April.
fn days_on(today: Str) -> (Int, Int) {
  left = usual.decayed(date(today), date("2027-04-01"))
  (left.preferred / 86_400, left.valid / 86_400)
}

test "lifetimes are full until the cutover is near, and then lose a day each day" {
  expect days_on("2027-02-28") == (7, 30)
  expect days_on("2027-03-01") == (7, 29)
  expect days_on("2027-03-22") == (7, 8)
  expect days_on("2027-03-23") == (6, 7)
  expect days_on("2027-03-28") == (1, 2)
  expect days_on("2027-03-29") == (0, 1)
}

expect days_on(each("2027-03-30", "2027-03-31", "2027-04-01", "2027-04-02", "9999-12-31")) == (0, 0)
expect usual.decayed(date("0000-01-01"), date("9999-12-31")) == usual

test "a decaying lifetime runs out just as the cutover date begins" {
  (today, cutover) = (date("2027-03-10"), date("2027-04-01"))
  expect usual.decayed(today, cutover).expiry(today) == cutover.start_of_day()
  expect withdrawn.expiry(today) is none
}
