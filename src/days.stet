// What a cash run is planned from.
import ./kiosks { Shillings, max_shillings }
import ./places { Place }

// The courier leaves the depot with the starting cash, and ends the run there.
pub data Courier { depot: Place, starting_cash: Shillings, limit: Shillings }
  where starting_cash <= limit

// A kiosk's surplus, or its shortage if this is negative.
pub type Estimate = Int where -2 * max_shillings <= it <= 2 * max_shillings
