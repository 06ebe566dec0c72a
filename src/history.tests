import ./samples { day, sighting }

test "a new file's age starts when it's seen, whether its dates are ancient or in the future" {
  record = observe(none, sighting(stamped: each(-20_000, 0, 20_000)), day(5))
  expect record.first_seen == day(5) and record.changed == day(5)
}

test "a touch keeps the age" {
  born: Int? = each(none, some(1))
  record = observe(none, sighting(born: born), day(0))
  expect observe(record, sighting(stamped: 9, born: born), day(9)).changed == day(0)
}

test "new contents restart the age, even under the old times" {
  record = observe(observe(none, sighting(), day(0)), sighting(contents: 1), day(9))
  expect record.first_seen == day(0) and record.changed == day(9)
}

test "the same bytes at a reused inode number are a new file" {
  record = observe(observe(none, sighting(), day(0)), sighting(born: 2), day(9))
  expect record.first_seen == day(9) and record.changed == day(9)
}

test "a file that a scan missed keeps its age when it's back" {
  record = observe(none, sighting(), day(0)).missed(day(1)).missed(day(2))
  expect record.missing_since == day(1)
  expect observe(record, sighting(stamped: 3), day(3)).changed == day(0)
}

test "where nothing has a birth time, a missed file is only recognized by its ctime" {
  record = observe(none, sighting(born: none), day(0)).missed(day(1))
  expect observe(record, sighting(born: none), day(3)).changed == day(0)
  expect observe(record, sighting(stamped: 2, born: none), day(3)).changed == day(3)
}

test "a link with no birth time on record is new if it was born after its recorded ctime" {
  record = observe(none, sighting(stamped: 1, born: none), day(2))
  (born, changed) = each((day(0), 2), (day(1), 2), (day(1) + 1us, 9))
  seen = sighting(stamped: 8, born: FileTime.of(born).to_nanos())
  expect observe(record, seen, day(9)).changed == day(changed)
}

test "a reading is reused only under the same, settled stamp" {
  var seen = sighting()
  expect seen.reading_for(seen.stamp) == seen.reading
  expect seen.reading_for(Stamp { ..seen.stamp, status_changed: FileTime.of(day(1)) }) is none
  seen.reading.is_settled = false
  expect seen.reading_for(seen.stamp) is none
}
