// How amounts are written.

pub fn pounds(pence: Int) -> Text { "£{pence / 100}.{(pence % 100).zero_pad(2)}" }

// This rounds up, so that it only says 0:00 once the time has gone.
pub fn countdown(milliseconds: Int) -> Text {
  seconds = milliseconds.ceil_div(1000)
  "{seconds / 60}:{(seconds % 60).zero_pad(2)}"
}

// A number of seconds, with no zeros at its end.
pub fn in_seconds(milliseconds: Int) -> Text { "{F64(milliseconds) / 1000.0}" }

pub fn seconds(milliseconds: Int) -> Text {
  if milliseconds == 1000 { "1 second" } else { "{in_seconds(milliseconds)} seconds" }
}

pub table heat(warmth: Int) -> Str {
  75..=100 => "piping hot"
  45..=74  => "warm"
  15..=44  => "tepid"
  else     => "stone cold"
}

expect pounds(0) == "£0.00" and pounds(1305) == "£13.05"
expect countdown(90_000) == "1:30" and countdown(59_020) == "1:00" and countdown(20) == "0:01"
expect seconds(0) == "0 seconds" and seconds(1000) == "1 second"
expect seconds(2400) == "2.4 seconds" and seconds(7020) == "7.02 seconds"
