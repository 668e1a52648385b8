// Refuses a kiosk that's too far from the depot to be where it was meant to be.
import ./kiosks { Kiosk }
import ./places { Place }

// How far a kiosk may be from the depot, in kilometres.
pub type Radius = Int where 1 <= it <= 25_000

pub data TooFar { line: Int, metres: Int, radius: Radius }

// The distance is given to the metre, or one that's just beyond the radius would look equal to it.
TooFar is Shown {
  fn text(self) -> Text {
    kilometres = "{(@metres / 1000).with_commas()}.{(@metres % 1000).zero_pad(3)}"
    "line {@line}: this kiosk is {kilometres} km from the depot, and --radius is"
      + " {@radius.with_commas()} km. Check its latitude and longitude, and --depot"
  }
}

// A slip in a latitude or a longitude could send the courier across the country.
pub fn refuse_beyond(kiosks: [Kiosk], depot: Place, radius: Radius) {
  claim succeeds == every kiosk in kiosks { depot.metres_to(kiosk.place) <= 1000 * radius }

  // It's the first such kiosk that's blamed.
  claim if fails TooFar(blamed) {
    any at, kiosk in kiosks {
      blamed.line == kiosk.line
        and blamed.metres == depot.metres_to(kiosk.place)
        and blamed.metres > 1000 * radius
        and every earlier in kiosks[..at] { depot.metres_to(earlier.place) <= 1000 * radius }
    }
  }

  for kiosk in kiosks {
    metres = Int(depot.metres_to(kiosk.place))
    if metres > 1000 * radius { fail TooFar { line: kiosk.line, metres, radius } }
  }
}
