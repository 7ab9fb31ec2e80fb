// Lists the round steps of each kind but plain, as whole numbers of its smallest unit.
import big { Integer }
import ./kinds { Kind, Unit }

const full_turn = 360

// Returns every round amount up to the first that's at least `enough`, in no order. A few larger
// ones may come with them.
pub fn round(kind: Kind, enough: Integer) -> List<Integer> {
  match kind {
    :plain => panic("a plain axis has no smallest unit")
    :count => round_counts_of(1, enough)
    :seconds => below_a_day() + round_counts_of(Unit.day.amount, enough)
    :bytes => progression(1, 2, enough)
    :degrees =>
      times([1, 2, 5, 10, 15, 30, 45, 90, 180], :degree) + round_counts_of(full_turn, enough)
  }
}

fn below_a_day() -> List<Integer> {
  below_1000 = [1, 2, 5, 10, 20, 25, 50, 100, 200, 250, 500]
  below_60 = [1, 2, 5, 10, 15, 30]
  times(below_1000, :nanosecond)
    + times(below_1000, :microsecond)
    + times(below_1000, :millisecond)
    + times(below_60, :second)
    + times(below_60, :minute)
    + times([1, 2, 3, 6, 12], :hour)
}

fn times(counts: [Int], unit: Unit) -> List<Integer> {
  counts.map(count => Integer.from_int(count * unit.amount))
}

// A round count is 1, 2, 5 or 25 times a whole power of ten.
fn round_counts_of(amount: Int, enough: Integer) -> List<Integer> {
  [1, 2, 5, 25].flat_map(digits => progression(digits * amount, 10, enough))
}

// Returns `first`, `first` * `ratio` and so on, until one is at least `enough`.
pub fn progression(first: Int, ratio: Int, enough: Integer) -> List<Integer> {
  require first > 0, ratio > 1

  var amounts = List<Integer>(), next = Integer.from_int(first)
  loop {
    amounts.push(next)
    if next.compare(enough) >= 0 { return amounts }
    next = next.mul_int(ratio)
  }
}
