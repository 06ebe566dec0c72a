// How names, times and sizes are written for people.
import printf
import system
import time

// Writes each byte of a backslash, a control character or invalid UTF-8 as \xhh. So a name can't
// forge a line or steer a terminal, and `printf %b` gives it back exactly.
pub fn name(path: Str) -> Text {
  var shown = ""
  for char in path.chars {
    if char == '\\' or char.is_unsafe_to_print() {
      for byte in system.raw_name_bytes("{char}") { shown.add("\\x{byte.hex(2)}") }
    } else {
      shown.push_char(char)
    }
  }

  shown
}

// Rounds down, so that a deadline is never shown later than it is.
pub fn moment(when: Moment) -> Text { time.Timestamp.of(when.round_down(1s)).text() }

pub fn period(length: Duration) -> Text {
  is_whole_days = length.round_down(24h) == length
  if is_whole_days { (length / 24h).with_noun("day", "days") } else { time.format_duration(length) }
}

pub fn size(bytes: i128) -> Text {
  if Int.of(bytes) is some(count) { printf.format_size(count, :binary) } else { "{bytes} B" }
}

expect size(1536) == "1.5 KiB" and size(i128(Int.max_value()) + 1) == "9223372036854775808 B"
expect period(48h) == "2 days" and period(90m) == "1h30m0s"
expect name("é b\n\\") == `é b\x0a\x5c`
expect name(system.decode_file_name([0xff, 'a'])) == `\xffa`
expect moment(Moment.from_ms(1999)) == "1970-01-01T00:00:01Z"
