// Calls the old Python planner, legacy/old_planner.py. legacy.py answers the port.
import ./days { Courier, Estimate }
import ./kiosks { Kiosk }

// `kiosk` is a position in the list of kiosks. A delivery's amount is negative.
pub data Visit { kiosk: Size, amount: Int }

pub data Answer { estimates: List<Estimate>, visits: List<Visit> }

pub port OldPlanner {
  // It only computes, and its time grows with the number of kiosks, so there's no deadline.
  plan(kiosks: [Kiosk], courier: Courier) readonly within forever -> Answer
}
