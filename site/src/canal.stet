// The canal is a grid of berths. A berth is exactly as long as a boat, so two boats that lie in
// neighboring columns of one lane touch, prow to prow. There's open water between the lanes.

pub const columns = 16
pub const lanes = 4

pub data Berth { column: Int, lane: Int } where 0 <= column < columns and 0 <= lane < lanes

pub fn Berth.touches(self, other: Berth) -> Bool {
  claim result
    == (@lane == other.lane and (@column == other.column + 1 or other.column == @column + 1))

  @lane == other.lane and (@column - other.column).abs() == 1
}

// How many beats it takes to row from one berth to the other, if nothing is in the way.
pub fn Berth.strokes_to(self, other: Berth) -> Int {
  max((@column - other.column).abs(), (@lane - other.lane).abs())
}

pub const all_berths: List<Berth> =
  List.filled_by(columns * lanes, n => Berth { column: n / lanes, lane: n % lanes })

// The berth's position in `all_berths`.
pub fn Berth.number(self) -> Int { @column * lanes + @lane }

pub fn Berth.neighbors(self) -> List<Berth> {
  var found = List<Berth>()
  for column in max(@column - 1, 0)..min(@column + 2, columns) {
    for lane in max(@lane - 1, 0)..min(@lane + 2, lanes) {
      if column != @column or lane != @lane { found.push(Berth { column, lane }) }
    }
  }

  found
}
