// The canal is a grid of berths. A berth is exactly as long as a boat, so two boats that lie in
// neighboring columns of one lane touch, prow to prow. There's open water between the lanes.

pub const columns = 16
pub const lanes = 4

pub data Berth { column: Int, lane: Int } where 0 <= column < columns and 0 <= lane < lanes

pub fn Berth.touches(self, other: Berth) -> Bool {
  claim result
    == (@lane == other.lane and (@column == other.column + 1 or other.column == @column + 1))

  @lane == other.lane and (@column - other.column).abs() == 1
}
