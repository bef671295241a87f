// Times on a call sheet.

// Minutes since the midnight that began a shooting day. As on a film set, the count runs on past
// the next midnight, so a wrap at half past one in the morning is 25:30.
pub type Minute = Int where 0 <= it < 48 * 60

pub const minutes_per_day = 24 * 60

// A Minute that's read and written as "07:30".
pub data ClockTime { minute: Minute }

pub fn ClockTime.new(minute: Minute) -> ClockTime { ClockTime { minute } }

pub ClockTime is Shown {
  fn text(self) -> Text { "{(@minute / 60).zero_pad(2)}:{(@minute % 60).zero_pad(2)}" }
}

pub ClockTime is FromText {
  misfit = "must be a time such as 07:30"

  fn read(text: Str) -> ClockTime? {
    (hour_text, rest) = text.cut(':')
    minute_text = try rest
    if hour_text.size != 2 or minute_text.size != 2 { return none }
    (hour, minute) = (try hour_text.parse_digits(10), try minute_text.parse_digits(10))
    if hour >= 48 or minute >= 60 { return none }
    ClockTime { minute: Int(hour) * 60 + Int(minute) }
  }
}

expect "{ClockTime { minute: 25 * 60 + 30 }}" == "25:30"

test "a time reads back as it was written" (time: ClockTime) {
  expect ClockTime.read("{time}") == time
}

test "anything else isn't a time" {
  expect ClockTime.read(each("", "7:30", "07:60", "48:00", "-1:00", "+7:00", "07:30:00")) is none
}
