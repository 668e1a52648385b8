// What's known about each kiosk.
import ./money { Shillings }
import ./places { Place }
import ./shifts { Hours, all_day }

// The cash that customers paid in and took out on one past day.
pub data Trade { deposits: Shillings, withdrawals: Shillings }

pub data Kiosk {
  line: Int,  // where its row starts in the file
  name: Text,
  place: Place,
  cash: Shillings,
  reserve: Shillings,
  history: List<Trade>,  // oldest first
  hours: Hours = all_day,
}
