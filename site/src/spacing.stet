// Spreads the timeline's marks along their row, in whole pixels.

pub data Span { middle: Int, width: Size }

pub fn Span.left(self) -> Int { @middle - @width / 2 }

fn Span.right(self) -> Int { @left() + @width }

// Where each mark goes, given where it would be if it had the row to itself.
pub fn spread(wanted: [Span], row: Size) -> List<Span> {
  claim result.size == wanted.size

  // They're in order, none covers another, and all are inside the row.
  claim every n in 0..result.size {
    end_before(result, n) <= result[n].left() and result[n].right() <= start_after(result, n, row)
  }

  // One is away from its place only if it's up against something that's in the way.
  claim every n in 0..result.size {
    (result[n].middle <= wanted[n].middle or result[n].left() == end_before(result, n))
      and (result[n].middle >= wanted[n].middle or result[n].right() == start_after(result, n, row))
  }

  // They're narrowed only if the row can't hold them, and then only to an equal share of it.
  claim every n in 0..result.size {
    result[n].width == wanted[n].width
      or (wanted.sum(it => it.width) > row and result[n].width == row / wanted.size)
  }

  spans = narrowed(wanted, row)
  wishes = List.filled_by(spans.size, n => spans[n].left() - total_width(spans[..n]))
  spaces = settle(wishes, row - total_width(spans))
  List.filled_by(spans.size, n => Span {
    ..spans[n],
    middle: spans[n].middle + spaces[n] - wishes[n],
  })
}

spec fn end_before(spans: [Span], n: Int) -> Int {
  if n == 0 { 0 } else { spans[n - 1].right() }
}

spec fn start_after(spans: [Span], n: Int, row: Int) -> Int {
  if n + 1 == spans.size { row } else { spans[n + 1].left() }
}

fn total_width(spans: [Span]) -> Int { spans.sum(it => it.width) }

fn narrowed(spans: [Span], row: Size) -> List<Span> {
  claim total_width(result) <= row

  if total_width(spans) <= row { return spans }
  spans.map(it => Span { ..it, width: min(it.width, row / spans.size) })
}

// Each number is how much empty space there is to the left of one mark, so the marks are clear of
// each other just when the numbers never fall. Each mark in turn stands its ground, and pushes the
// others out of its way.
fn settle(wishes: [Int], spare: Size) -> List<Int> {
  claim is_snug(result, wishes, spare)
  claim every n in 1..result.size { result[n - 1] <= result[n] }

  turns = List.filled_by(wishes.size, n => n).sorted_by(n => crowding(wishes, n))
  var spaces = wishes.map(wish => wish.clamp(0, spare))
  for at, firm in turns {
    invariant is_snug(spaces, wishes, spare)
    invariant every n in turns[..at] { n == 0 or spaces[n - 1] <= spaces[n] }

    ground = spaces[firm]
    spaces = spaces[..firm].map(it => min(it, ground)) + spaces[firm..].map(it => max(it, ground))
  }

  spaces
}

// Every mark is inside the row, and has its wish unless it's up against something.
spec fn is_snug(spaces: [Int], wishes: [Int], spare: Int) -> Bool {
  spaces.size == wishes.size and every n in 0..spaces.size {
    0 <= spaces[n] <= spare
      and spaces[n] <= max(wishes[n], if n == 0 { 0 } else { spaces[n - 1] })
      and spaces[n] >= min(wishes[n], if n + 1 == spaces.size { spare } else { spaces[n + 1] })
  }
}

// A mark that has room gets its turn first, so that it stays put. Then the middle of a crowd does,
// so that the crowd spreads both ways.
fn crowding(wishes: [Int], n: Int) -> (Bool, Int) {
  (before, own, after) = (wishes[..n], wishes[n], wishes[n + 1..])
  is_crowded =
    (before.last() is some(left) and left > own) or (after.first() is some(right) and right < own)
  (is_crowded, max(before.count(other => other > own), after.count(other => other < own)))
}
