// exhaustive.stet and tight_search.stet go a period at a time, and keep a list of ways to have got
// that far. Each way has its items' due dates, and a history.
import bitset { BitSet }

// The visits that a search has made on one of its ways, from the latest back.
pub type History { period: Size, renewed: List<Size>, earlier: Frozen<History>? }

pub fn History.after(earlier: Frozen<History>?, period: Size, renewed: [Int]) -> Frozen<History>? {
  proved require every at in renewed { Size.of(at) is not none }

  if renewed.is_empty() { return earlier }
  Frozen.of(History { period, renewed: renewed.map(at => Size(at)), earlier })
}

pub fn schedule_of(history: Frozen<History>?, horizon: Size) -> List<BitSet> {
  var schedule = List.filled(horizon, BitSet.new()), latest = history
  for period in reverse 0..horizon {
    visit = latest else break
    if visit.period != period { continue }
    for at in visit.renewed { schedule[period].add(at) }
    latest = visit.earlier
  }

  schedule
}

// Whether nothing is due sooner than it is in the other list.
pub fn is_as_new(due: [Int], other: [Int]) -> Bool {
  proved require due.size == other.size

  claim result == every at, date in due { date >= other[at] }

  for at, date in due {
    if date < other[at] { return false }
  }

  true
}
