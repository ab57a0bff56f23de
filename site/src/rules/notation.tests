import ./customer { Amount }

test "times are read on either clock" {
  for (text, minute) in [
    ("9:05", 545), ("09.05", 545), ("23:59:59", 1439), ("2:30 PM", 870), ("12am", 0), ("12pm", 720),
  ] {
    expect read_time(text).map(it => Int(it)) == minute
  }
}

test "a time that's unclear or impossible is refused" {
  for text in ["", "9", "9:5", "24:00", "9:60", "13pm", "0am", "-1:00", "am", "1:00:00:00"] {
    expect read_time(text) is none
  }
}

test "every minute of the day is read on both clocks" {
  for minute in 0..24 * 60 {
    (hour, past) = (minute / 60, (minute % 60).zero_pad(2))
    twelve =
      "{if hour % 12 == 0 { 12 } else { hour % 12 }}:{past} {if hour < 12 { "am" } else { "pm" }}"
    for text in ["{hour.zero_pad(2)}:{past}", twelve] {
      expect read_time(text).map(it => Int(it)) == minute
    }
  }
}

test "a sum reads back with its commas, and not with one anywhere else" (sum: Amount) {
  (bare, written) = ("{sum}", sum.with_commas())
  expect read_sum(bare) == sum and read_sum(written) == sum and read_sum(" KSh {written} ") == sum
  for at in 0..=bare.size {
    moved = "{bare.first_bytes(at)},{bare.last_bytes(bare.size - at)}"
    expect moved == written or read_sum(moved) is none
  }
}
