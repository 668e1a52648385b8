test read_time {
  "0:00"  => 0
  "8:05"  => 485
  "08:05" => 485
  "23:59" => 1439
  "24:00" => 1440
}

test "anything else isn't a time" {
  for text in ["", ":", "8", "8:", ":30", "8:5", "008:00", "8:000", "8:60", "24:01", "25:00"] {
    expect read_time(text) is none
  }

  for text in ["+8:00", "-0:00", "8:+5", "8: 5", " 8:00", "8.00", "8:00:00", "8:00am", "٨:00"] {
    expect read_time(text) is none
  }
}

test "every time prints as HH:MM, and reads back" {
  expect [0, 485, 1440].map(time => time_text(time)) == ["00:00", "08:05", "24:00"]
  for time in 0..=1440 { expect read_time(time_text(time)) == time }
}

test "hours are a time and a later one" {
  expect Hours.read("8:00-17:30") == Hours { start: 480, end: 1050 }
  expect Hours.read("{all_day}") == all_day
  for text in ["", "8:00", "8:00-", "-8:00", "8:00-8:00", "22:00-06:00", "8:00-9:00-10:00"] {
    expect Hours.read(text) is none
  }
}

// A kilometre takes three minutes.
const morning = Shift { hours: Hours { start: 480, end: 600 }, speed: 20, stop_minutes: 10 }

test "a leg is rounded up to a whole minute" {
  legs: List<u32> = [0, 1, 333, 334, 1000, 1001]
  expect legs.map(metres => morning.minutes_to_drive(metres)) == [0, 1, 1, 2, 3, 4]
  expect Shift { ..morning, speed: 1 }.minutes_to_drive(20_015_087) == 1_200_906
}

test "a courier who is early waits for opening" {
  expect morning.stop_times(480, 1000, all_day, 1000) == Times { arrive: 483, leave: 493 }
  expect morning.stop_times(480, 1000, Hours { start: 500, end: 900 }, 1000)
    == Times { arrive: 483, leave: 510 }
}

test "a stop may finish exactly at closing, but no later" {
  open = Hours { start: 0, end: 493 }
  expect morning.stop_times(480, 1000, open, 1000) is not none
  expect morning.stop_times(480, 1001, open, 1000) is none
  expect morning.stop_times(480, 0, Hours { start: 500, end: 509 }, 0) is none
}

test "the courier may be back exactly at the shift's end, but no later" {
  expect morning.stop_times(584, 1000, all_day, 1000) is not none
  expect morning.stop_times(584, 1000, all_day, 1001) is none
  expect morning.stop_times(480, 1000, Hours { start: 588, end: 900 }, 1000) is none
}
