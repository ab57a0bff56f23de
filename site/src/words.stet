// How sums and times are written.

pub fn shillings(sum: Int) -> Text {
  if sum < 0 { "−KSh {(-sum).with_commas()}" } else { "KSh {sum.with_commas()}" }
}

// A trip that starts late in the evening can end after midnight.
pub fn clock(minute: Int) -> Text {
  "{(minute / 60 % 24).zero_pad(2)}:{(minute % 60).zero_pad(2)}"
}

expect shillings(1_234_567) == "KSh 1,234,567" and shillings(-50) == "−KSh 50"
expect clock(545) == "09:05" and clock(1450) == "00:10"
