import ./samples { in_a_row }

fn after_rowing(start: Berths, targets: Berths, strokes: Int, seed: u8) -> Berths {
  var rng = random.new(seed), berths = copy start
  for _ in 0..strokes { berths = row(berths, targets, edit rng) }
  berths
}

test "a boat finds its way round a wall of moored boats" (seed: u8) {
  var start = in_a_row()
  start[2] = Berth { column: 1, lane: 1 }
  start[3] = Berth { column: 1, lane: 2 }
  var targets = copy start
  targets[0] = Berth { column: 2, lane: 0 }
  expect after_rowing(start, targets, 6, seed) == targets
}

test "two boats that want each other's berths change places" (seed: u8) {
  var targets = in_a_row()
  targets.swap(4, 5)

  // One of them has to swing wide, since boats don't cut across each other.
  expect after_rowing(in_a_row(), targets, 4, seed) == targets
}
