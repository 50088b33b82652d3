// Rows every boat one stroke toward where it wants to be, without running into another.
import random { Rng }
import ./canal { Berth }
import ./morning { Berths }

pub fn row(start: Berths, targets: Berths, edit rng: Rng) -> Berths {
  var moored = List<Berth>()
  for boat, here in start {
    if here == targets[boat] { moored.push(here) }
  }

  var end = copy start
  for boat, here in start {
    target = targets[boat]
    if here == target { continue }
    var choices = here.neighbors().filter(there => is_clear(start, end, here, there))
    rng.shuffle(edit choices)

    // A boat waits only if it's next to its target, and in nobody's way. Otherwise it keeps moving,
    // even in the wrong direction, so that two boats can't block each other for long.
    if here.strokes_to(target) == 1 and not targets.has(here) { choices.insert(0, here) }
    strokes = strokes_around(moored, target)
    end[boat] =
      choices.min_by(there => (strokes[there.number()], (there.lane - target.lane).abs())) else here
  }

  end
}

// For each berth's number, how many strokes it is from the target, going round the moored boats.
fn strokes_around(moored: [Berth], target: Berth) -> List<Int> {
  unreached = canal.all_berths.size
  var strokes = List.filled(canal.all_berths.size, Int(unreached))
  var queue = Deque<Berth>()
  strokes[target.number()] = 0
  queue.push_back(target)
  while queue.pop_front() is some(berth) {
    decreases strokes.sum() + queue.size

    spec work_left = strokes.sum() + queue.size
    further = strokes[berth.number()] + 1
    for next in berth.neighbors() {
      invariant strokes.all(count => count >= 0) and strokes.sum() + queue.size <= work_left

      if strokes[next.number()] <= further or moored.has(next) { continue }
      strokes[next.number()] = further
      queue.push_back(next)
    }
  }

  strokes
}

// Nobody may be in the berth, or bound for it, or cutting across the way there. Nor may two boats
// travel prow to prow, since the one behind may be going faster.
fn is_clear(start: [Berth], end: [Berth], here: Berth, there: Berth) -> Bool {
  for other, from in start {
    to = end[other]
    crosses = from.column + to.column == here.column + there.column
      and from.lane + to.lane == here.lane + there.lane
    tailgates = from.touches(here) and to.touches(there)
    if from == there or to == there or crosses or tailgates { return false }
  }

  true
}
