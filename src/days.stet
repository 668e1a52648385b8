// What a cash run is planned from.
import ./kiosks { Kiosk }
import ./money { Shillings, max_shillings }
import ./places { Place }
import ./shifts { Shift }

// The courier leaves the depot with the starting cash, and ends the run there.
pub data Courier { depot: Place, starting_cash: Shillings, limit: Shillings }
  where starting_cash <= limit

// A kiosk's surplus, or its shortage if this is negative.
pub type Estimate = Int where -2 * max_shillings <= it <= 2 * max_shillings

const max_unit = 100_000

// The banknote or bundle that amounts are rounded to, in shillings.
pub type Unit = Int where 1 <= it <= max_unit

// The surplus or shortage that plans go by. It's the old planner's estimate, or with --round the
// rounded amount that takes its place. Rounding can take a shortage past the largest estimate.
type Figure = Int where -2 * max_shillings - max_unit <= it <= 2 * max_shillings

pub data Site { kiosk: Kiosk, figure: Figure }

// Without a shift, time plays no part. All of the day's cash comes in whole units.
pub data Day { courier: Courier, sites: List<Site>, shift: Shift? = none, unit: Unit = 1 }
  where courier.starting_cash % unit == 0,
    courier.limit % unit == 0,
    sites.all(site => site.full_amount() % unit == 0)

// What may be collected. An estimated surplus can count deposits that haven't been made yet, so it
// may be more than the kiosk holds above its reserve.
pub fn Site.spare(self) -> Shillings {
  claim result == 0 or (result <= @figure and @kiosk.cash - result >= @kiosk.reserve)
  claim result >= @figure or @kiosk.cash - result <= @kiosk.reserve

  max(min(@figure, @kiosk.cash - @kiosk.reserve), 0)
}

pub fn Site.shortage(self) -> Int { max(-@figure, 0) }

// The amount that serves this kiosk in full. A delivery is negative.
pub fn Site.full_amount(self) -> Int { @spare() - @shortage() }

pub fn Site.needs_visit(self) -> Bool { @full_amount() != 0 }

// The same kiosk, with its spare cash or shortage rounded to the nearest multiple of the unit. But
// spare cash is rounded down if collecting more would leave the kiosk below its reserve.
pub fn Site.rounded(self, unit: Unit) -> Site {
  claim identical(result.kiosk, @kiosk)
  claim if unit == 1 { identical(result, self) }
  claim result.spare() % unit == 0 and result.shortage() % unit == 0
  claim result.full_amount() % unit == 0

  // A figure goes up by at most half a unit, and down by less than half, unless one more unit would
  // come out of the reserve.
  claim -unit < 2 * (result.shortage() - @shortage()) <= unit
  claim 2 * (result.spare() - @spare()) <= unit
  claim -unit < 2 * (result.spare() - @spare())
    or @kiosk.cash - (result.spare() + unit) < @kiosk.reserve

  if unit == 1 { return self }

  var spare = nearest_multiple(@spare(), unit)
  if spare > 0 and @kiosk.cash - spare < @kiosk.reserve { spare -= unit }
  Site { kiosk: @kiosk, figure: spare - nearest_multiple(@shortage(), unit) }
}

// A half is rounded up.
fn nearest_multiple(amount: Int, unit: Unit) -> Int {
  require amount >= 0

  (amount + unit / 2) / unit * unit
}
