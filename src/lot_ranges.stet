// Finds whether any of thousands of dated ranges has a lot. They're kept in a tree that forks
// at their ends, so a search takes about as long however they overlap, and whatever their dates.
import sorted
import ./day_set { DaySet }
import ./days { Days }

const most_in_a_leaf = 32

// The ends are lots' places. They're included, and an end that's none is open.
pub data LotRange { from: Str?, to: Str?, days: Days }

// The same, for a tree that outlives the lines.
data KeptRange { from: Text?, to: Text?, days: Days }

pub fn is_between(from: Str?, place: Str, to: Str?) -> Bool {
  not (from is some(first) and place < first) and not (to is some(last) and place > last)
}

pub spec fn LotRange.has(self, place: Str, dated: Days) -> Bool {
  is_between(@from, place, @to) and @days.meet(dated)
}

fn KeptRange.has(self, place: Str, dated: Days) -> Bool {
  @days.meet(dated) and is_between(@from, place, @to)
}

// `throughout` has the ranges that have every lot whose search comes this way. They go no
// further down, so a range is kept only a few times on each level.
pub type LotRanges { throughout: DaySet, rest: Rest }
type Rest = leaf(List<KeptRange>) | fork(Fork)
type Fork { place: Text, at: DaySet, before: LotRanges, after: LotRanges }

pub spec fn LotRanges.any_has(self, place: Str, dated: Days) -> Bool {
  if @throughout.any_meets(dated) { return true }
  match @rest {
    :leaf(ranges) => ranges.any(range => range.has(place, dated))
    :fork(fork) if place < fork.place => fork.before.any_has(place, dated)
    :fork(fork) if place > fork.place => fork.after.any_has(place, dated)
    :fork(fork) => fork.at.any_meets(dated)
  }
}

pub fn LotRanges.new(take ranges: List<LotRange>) -> LotRanges {
  claim every place: Text, dated: Days {
    result.any_has(place, dated) == any range in old ranges { range.has(place, dated) }
  }

  throughout = days_of(ranges, range => range.is_open())
  ranges.retain(range => not range.is_open() and not throughout.has_all(range.days))
  if ranges.size <= most_in_a_leaf {
    kept = ranges.map(range => KeptRange { from: range.from, to: range.to, days: range.days })
    return LotRanges { throughout, rest: :leaf(kept) }
  }

  middle = middle_end(ranges)
  at = days_of(ranges, range => is_between(range.from, middle, range.to))

  // allow(may-not-terminate): each side has at most half of the ends
  before = LotRanges(ranges.filter_map(range => range.before(middle)))
  after = LotRanges(ranges.filter_map(range => range.after(middle)))
  LotRanges { throughout, rest: :fork(Fork { place: middle, at, before, after }) }
}

fn LotRange.is_open(self) -> Bool { @from is none and @to is none }

inline fn days_of(ranges: [LotRange], is_wanted: fn(LotRange) -> Bool) -> DaySet {
  DaySet(ranges.filter_map(range => if is_wanted(range) { some(range.days) } else { none }))
}

// Which end this picks affects only the speed. A single lot counts as one end.
fn middle_end(ranges: [LotRange]) -> Str {
  var ends = ranges.filter_map(range => range.from)
  for range in ranges {
    if range.to is some(last) and range.from != last { ends.push(last) }
  }

  middle = ends.size / 2
  sorted.select_nth(edit ends, middle, (a, b) => a < b)
  ends[middle]
}

// What's left of it for the lots before `place`. An end that none of them can pass is left open.
fn LotRange.before(self, place: Str) -> LotRange? {
  if @from is some(first) and first >= place { return none }
  if @to is some(last) and last >= place { LotRange { ..self, to: none } } else { self }
}

fn LotRange.after(self, place: Str) -> LotRange? {
  if @to is some(last) and last <= place { return none }
  if @from is some(first) and first <= place { LotRange { ..self, from: none } } else { self }
}

pub fn LotRanges.look_up(self, place: Str, dated: Days) -> Bool {
  claim result == @any_has(place, dated)

  if @throughout.look_up(dated) { return true }
  match @rest {
    :leaf(ranges) => ranges.any(range => range.has(place, dated))
    :fork(fork) if place < fork.place => fork.before.look_up(place, dated)
    :fork(fork) if place > fork.place => fork.after.look_up(place, dated)
    :fork(fork) => fork.at.look_up(dated)
  }
}
