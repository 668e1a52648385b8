// Times of day, and how long the courier's work takes.

// Minutes since midnight. The last one, 24:00, is the end of the day.
pub type Time = Int where 0 <= it <= 24 * 60

// When a kiosk is open, or when the courier is at work.
pub data Hours { start: Time, end: Time } where start < end

pub const all_day = Hours { start: 0, end: 24 * 60 }

// In kilometres an hour.
pub type Speed = Int where 1 <= it <= 200

pub type StopMinutes = Int where 0 <= it <= 240

pub data Shift { hours: Hours, speed: Speed, stop_minutes: StopMinutes }

// When the courier reaches a kiosk, which is before any wait, and when the stop is finished.
pub data Times { arrive: Time, leave: Time }

// Reads H:MM or HH:MM.
pub fn read_time(text: Str) -> Time? {
  (hour, some(minute)) = text.cut(':') else return none
  if hour.size > 2 or minute.size != 2 { return none }

  minutes = try minute.parse_digits(10)
  if minutes >= 60 { return none }
  Time.of(60 * (try hour.parse_digits(10)) + minutes)
}

pub fn time_text(time: Time) -> Text { "{(time / 60).zero_pad(2)}:{(time % 60).zero_pad(2)}" }

pub Hours is Shown {
  fn text(self) -> Text { "{time_text(@start)}-{time_text(@end)}" }
}

pub Hours is FromText {
  misfit = "must be a time and a later one, from 0:00 to 24:00, as in 08:00-17:00"

  fn read(text: Str) -> Hours? {
    (first, second) = text.cut('-')
    start = try read_time(first)
    end = try read_time(try second)
    if start < end { Hours { start, end } } else { none }
  }
}

pub fn Shift.minutes_to_drive(self, metres: u32) -> Int {
  // That's enough whole minutes to cover the distance, and one fewer isn't.
  claim result * @speed * 1000 >= 60 * metres and (result - 1) * @speed * 1000 < 60 * metres

  (60 * Int(metres)).ceil_div(1000 * @speed)
}

// The times of a stop at a kiosk with these hours, for a courier who sets off for it `now`. It's
// none if the stop would finish after closing, or leave too little time to drive straight back.
pub fn Shift.stop_times(
  self,
  now: Time,
  metres_there: u32,
  open: Hours,
  metres_back: u32,
) -> Times? {
  arrive = now + @minutes_to_drive(metres_there)
  leave = max(arrive, open.start) + @stop_minutes
  if leave > open.end or leave + @minutes_to_drive(metres_back) > @hours.end { return none }
  Times { arrive, leave }
}
