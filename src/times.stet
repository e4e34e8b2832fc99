// Times, as the director types and reads them.

// A length of time, or a moment counted from curtain up. The largest is 99:59:59.
pub type Seconds = Int where 0 <= it < 100 * 60 * 60

pub const latest: Seconds = 100 * 60 * 60 - 1

// How much later something comes. It's negative for earlier.
pub type Offset = Int where -latest <= it <= latest

// Writes 75 as 1:15, and 3675 as 1:01:15.
pub fn format(seconds: Int) -> Text {
  require seconds >= 0

  (hours, minutes, rest) = (seconds / 3600, seconds / 60 % 60, (seconds % 60).zero_pad(2))
  if hours == 0 { "{minutes}:{rest}" } else { "{hours}:{minutes.zero_pad(2)}:{rest}" }
}

// Reads seconds alone, M:SS or H:MM:SS. The first number may be 60 or more, as in 75:00.
pub fn parse(text: Str) -> Seconds? {
  parts = text.split(':').list()
  if parts.size > 3 { return none }

  var total: Seconds = 0
  for index, digits in parts {
    number = try Seconds.of(try digits.parse_digits(10))
    if index > 0 and (digits.size != 2 or number >= 60) { return none }
    total = try Seconds.of(total * 60 + number)
  }

  total
}

expect format(0) == "0:00" and format(75) == "1:15" and format(3675) == "1:01:15"
expect parse("45") == 45 and parse("75:00") == 4500 and parse("99:59:59") == 359_999

test "what isn't plainly a time is refused" {
  expect parse(each("", ":", "1:", ":30", "1:5", "1:60", "-5", "1.30", "1:00:00:00")) is none
  expect parse(each("100:00:00", "99999999999999999999")) is none
}

test "a time reads back as it's written" (time: Seconds) { expect parse(format(time)) == time }
