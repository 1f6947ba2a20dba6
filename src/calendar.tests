import ./timeline { day, minute }

// Takes a reading every minute, for `length` seconds after `start`.
fn Calendar.run(edit self, start: Second, length: Size) {
  for now in start + minute..=start + length by minute { @observe(now, minute) }
}

test "whenever the date jumps, it's trusted after over a day, and within 50 hours" {
  var calendar = Calendar()
  calendar.run(100 * day, 50 * hour + each(0, minute, 12 * hour, 25 * hour - minute))

  calendar.run(200 * day, day)
  expect 102 * day < calendar.trusted < 105 * day
  calendar.run(201 * day, 26 * hour)
  expect calendar.trusted == 200 * day + 50 * hour
}

test "a wrong date that lasted long enough to be trusted isn't once it has been put right" {
  var calendar = Calendar()
  calendar.run(200 * day, 3 * day)
  calendar.run(103 * day, minute)
  calendar.run(300 * day, day)
  expect calendar.trusted == 104 * day + minute
}
