import ./clock
import ./geometry { Point, boat_position }
import ./samples { dawn, in_a_row }

fn after_rowing(start: Berths, targets: Berths, strokes: Int, seed: u8) -> Berths {
  var rng = random.new(seed), berths = copy start
  for _ in 0..strokes { berths = row(berths, targets, edit rng) }
  berths
}

test "a boat finds its way round a wall of moored boats" (seed: u8) {
  var start = in_a_row()
  start[2] = Berth { column: 1, lane: 1 }
  start[3] = Berth { column: 1, lane: 2 }
  var targets = copy start
  targets[0] = Berth { column: 2, lane: 0 }
  expect after_rowing(start, targets, 6, seed) == targets
}

test "two boats that want each other's berths change places" (seed: u8) {
  var targets = in_a_row()
  targets.swap(4, 5)

  // One of them has to swing wide, since boats don't cut across each other.
  expect after_rowing(in_a_row(), targets, 4, seed) == targets
}

// Where a boat is drawn all through one stroke. It may or may not be under way before and after.
fn tracks(from: Berth, to: Berth) -> List<List<Point>> {
  stride = to.column - from.column
  [(0, 0), (0, stride), (stride, 0), (stride, stride)].map(((before, after)) => {
    earlier = Berth { ..from, column: from.column - before }
    later = Berth { ..to, column: to.column + after }
    var record = dawn(), berths = in_a_row()
    for berth in [earlier, from, to, later] {
      berths[0] = berth
      record.record(berths, [])
    }

    List.filled_by(
      101,
      step => boat_position(record, :bua, clock.ticks_per_beat * (200 + step) / 100),
    )
  })
}

// The last 40 units of a boat are a raised prow, which may swing over another as it turns.
test "no two strokes that the steering allows are drawn with one hull through the other" {
  set_time_limit(120s)
  here = Berth { column: 8, lane: each(0..canal.lanes) }
  there = each(here.neighbors())
  own_tracks = tracks(here, there)
  for from in canal.all_berths.filter(berth => 1 <= here.strokes_to(berth) <= 3) {
    start = [here, from]
    for to in from.neighbors().filter(berth => is_clear(start, start, from, berth)) + [from] {
      if not is_clear(start, [here, to], here, there) { continue }
      for other in tracks(from, to) {
        for own in own_tracks {
          for step, at in own {
            gap = at - other[step]
            expect gap.x.abs() >= 200.0 or gap.y.abs() >= 10.0
          }
        }
      }
    }
  }
}
