// The table in which both searches look up the way from one point to another.
//
// A point is a kiosk's position in the day's sites, or else the depot, which comes after them all.
import ./days { Day }

// Each search chooses what to keep for a leg. The table grows with the square of the number of
// kiosks, so the search that ignores time keeps only the metres.
pub type Legs<T: Plain> {
  pub readonly depot: Size,
  cells: List<T>,  // a row for each point
}

pub fn Legs.new(day: Day, of_metres: fn(u32) -> T) -> Legs<T> {
  claim result.depot == day.sites.size

  places = day.sites.map(site => site.kiosk.place) + [day.courier.depot]
  cells = places.flat_map(from => places.map(to => of_metres(from.metres_to(to))))
  Legs { depot: day.sites.size, cells }
}

pub inline fn Legs.between(self, from: Size, to: Size) -> T { @cells[from * (@depot + 1) + to] }
