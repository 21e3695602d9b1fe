// What was measured on the ground: the stations along a curve, and how far each may move.
// Every length is in whole millimeters.
import unicode
import ./limit { Limit, unlimited }

// This is far beyond any real curve. It makes sure that the running sums fit in an Int.
pub const max_versine = 9999

// That's 10 km at 5 m apart. It also bounds the memory that a search for suggestions needs.
pub const max_stations = 2000

pub type Versine = Int where -max_versine <= it <= max_versine

pub fn parse_versine(text: Str) -> Versine? { Versine.of(try unicode.trim(text).to_int()) }

// Names go into sentences, which have only a few rows of the screen.
pub type Name = Text where not it.has('\n')

pub data Station { name: Name, measured: Versine, limit: Limit = unlimited }
