// Reads the folder and the time of an exemption, and a user id, as staff type them.
import error
import time
import ./display

// Spells the folder as a scan does, since an exemption covers just the paths that begin with it.
pub fn parse_folder(typed: Str) -> Text {
  names = typed.split('/').filter(name => not name.is_empty())
  if typed.starts_with("/") or names.is_empty() or names.any(name => name is "." | "..") {
    fail error.other("the folder must be a path below the scratch folder, with no . or .. in it")
  }

  names.join("/")
}

pub fn parse_until(typed: Str) -> Moment {
  full = if typed.has('T') { "{typed}" } else { "{typed}T23:59:59Z" }
  if time.parse(full) is some(until) and display.moment(until) == full { return until }
  fail error.other("--until must be a date or a time, such as 2099-06-30 or 2099-06-30T12:00:00Z")
}

pub fn parse_owner(typed: Str) -> Int {
  if typed.to_u64() is some(number) and u32.of(number) is some(owner) { return owner }
  fail error.other("--owner must be a whole number from 0 to 4294967295")
}

test "a folder is a path below the scratch folder" {
  expect parse_folder(each("a/.b", "a/.b/", "a//.b//")) == "a/.b"
  expect parse_folder(each("", "/", "/a", ".", "./a", "a/.", "..", "a/../b")) fails _
}

test "a time is as the report prints it, and a date means its last second" {
  expect parse_until("1970-01-02T00:00:01Z") == Moment.from_seconds(86_401)
  expect parse_until("1970-01-01") == Moment.from_seconds(86_399)
  expect display.moment(parse_until("9999-12-31")) == "9999-12-31T23:59:59Z"
  expect parse_until(each("", "30d", "2099-02-29", "2099-6-30", "2099-06-30 12:00:00Z")) fails _
  expect parse_until("2099-06-30T12:00{each("", "Z", ":00", ":00.5Z", ":00+02:00")}") fails _
}
