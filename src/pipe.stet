// The pipe between two manholes, and the units that it's measured in.

// This bound, 1,000 km, is only there to rule out overflow.
pub const max_distance = 1_000_000_000

// A whole number of millimetres.
pub type Distance = Int where 0 <= it <= max_distance

// The micrometres of cable that one step of the wheel stands for.
pub type Wheel = Int where 1 <= it <= 1_000_000

// Wheel steps out, less steps in. A run's limit on samples keeps it far inside this range.
pub type Count = Int where -1_000_000_000_000 <= it <= 1_000_000_000_000

// Distances along the pipe are measured from A. A depth is measured from where the camera went in.
pub table Manhole | label: Str {
  a               | "A"
  b               | "B"
}

// Turns a depth into a distance from A, or back again.
pub fn Manhole.convert(self, pipe_length: Int, distance: Int) -> Int {
  match self {
    :a => distance
    :b => pipe_length - distance
  }
}

// A part of the pipe. It's a single spot if its ends are equal.
pub data Stretch { from: Distance, to: Distance } where from <= to

// Converts two depths, or two distances from A, and returns the stretch between them.
pub fn Manhole.convert_ends(self, pipe_length: Int, one: Int, other: Int) -> Stretch {
  (a, b) = (@convert(pipe_length, one), @convert(pipe_length, other))
  Stretch { from: min(a, b), to: max(a, b) }
}

pub fn Stretch.length(self) -> Int { @to - @from }

// Whether the stretch has the millimetre that begins at `distance`.
pub spec fn Stretch.covers(self, distance: Int) -> Bool { @from <= distance < @to }

// The depths of the stretch's two edges, for a camera that went in at `entry`.
pub spec fn Stretch.near_edge(self, entry: Manhole, pipe_length: Int) -> Int {
  if entry is :a { @from } else { pipe_length - @to }
}

pub spec fn Stretch.far_edge(self, entry: Manhole, pipe_length: Int) -> Int {
  if entry is :a { @to } else { pipe_length - @from }
}
