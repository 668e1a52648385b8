// Amounts of cash, which are always whole shillings.

// This is several times all the banknotes in Kenya. It keeps sums far from overflowing.
pub const max_shillings = 1_000_000_000_000

pub type Shillings = Int where 0 <= it <= max_shillings
