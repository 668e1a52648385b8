// What a cash run is planned from.
import ./kiosks { Kiosk, Shillings, max_shillings }
import ./places { Place }
import ./shifts { Shift }

// The courier leaves the depot with the starting cash, and ends the run there.
pub data Courier { depot: Place, starting_cash: Shillings, limit: Shillings }
  where starting_cash <= limit

// A kiosk's surplus, or its shortage if this is negative.
pub type Estimate = Int where -2 * max_shillings <= it <= 2 * max_shillings

// A kiosk with the old planner's estimate for it.
pub data Site { kiosk: Kiosk, estimate: Estimate }

// Without a shift, time plays no part.
pub data Day { courier: Courier, sites: List<Site>, shift: Shift? = none }

// What may be collected. An estimated surplus can count deposits that haven't been made yet, so it
// may be more than the kiosk holds above its reserve.
pub fn Site.spare(self) -> Shillings {
  claim result == 0 or (result <= @estimate and @kiosk.cash - result >= @kiosk.reserve)
  claim result >= @estimate or @kiosk.cash - result <= @kiosk.reserve

  max(min(@estimate, @kiosk.cash - @kiosk.reserve), 0)
}

pub fn Site.shortage(self) -> Int { max(-@estimate, 0) }

// The amount that serves this kiosk in full. A delivery is negative.
pub fn Site.full_amount(self) -> Int { @spare() - @shortage() }
