// A stretch of days: a recall's range of dates, or the days that a label's date may be.
import time { Date }

// Day numbers, up to but not including `until`.
pub data Days { from: Int, until: Int }

// An end that's none is open.
pub fn Days.between(first: Date?, last: Date?) -> Days {
  Days {
    from: if first is some(date) { date.day_number() } else { Int.min_value() },
    until: if last is some(date) { date.day_number() + 1 } else { Int.max_value() },
  }
}

pub fn Days.meet(self, other: Days) -> Bool { @from < other.until and other.from < @until }

// These days with their ends swapped. A range meets that just if it begins by their first day and
// lasts through their last. So a search for a range that has some of these days can also look for
// one that has all of them.
pub fn Days.inside_out(self) -> Days {
  claim every range: Days {
    range.meet(result) == (range.from <= @from and @until <= range.until)
  }

  Days { from: @until - 1, until: @from + 1 }
}
