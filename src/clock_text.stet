// Times as a countdown shows them. They're rounded up, so that zero means the time has gone.

pub fn seconds(time: Duration) -> Int {
  claim if 0s <= time <= 24h { 1s * (result - 1) < time <= 1s * result }

  time.round_up(1s).seconds()
}

pub fn minutes_and_seconds(time: Duration) -> Text {
  total = seconds(time)
  "{total / 60}:{(total % 60).zero_pad(2)}"
}

expect seconds(1ms) == 1 and seconds(7s) == 7
expect minutes_and_seconds(59001ms) == "1:00" and minutes_and_seconds(90m + 5s) == "90:05"
