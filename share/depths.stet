// Depths of water, which the server and the page both work with.

pub type Meters = Decimal(1)

// How far the bottom is below chart datum.
pub type Depth = Meters where 0.0 <= it <= 99.9, "Enter a depth from 0.0 to 99.9 meters."
