// Finds whether any of many ranges of days meets another.
import ./days { Days }

// A range that lies inside another isn't kept, so both ends are in order.
pub type DaySet { ranges: List<Days> }
  claim are_in_order(@ranges)

spec fn are_in_order(ranges: [Days]) -> Bool {
  every later in 0..ranges.size {
    every earlier in 0..later {
      ranges[earlier].from <= ranges[later].from and ranges[earlier].until <= ranges[later].until
    }
  }
}

spec fn some_meets(ranges: [Days], dated: Days) -> Bool {
  any range in ranges { range.meet(dated) }
}

pub spec fn DaySet.any_meets(self, dated: Days) -> Bool { some_meets(@ranges, dated) }

pub fn DaySet.new(take ranges: List<Days>) -> DaySet {
  claim every dated: Days {
    result.any_meets(dated) == any range in old ranges { range.meet(dated) }
  }

  ranges.sort_by_int(range => range.from)
  var kept = List<Days>()
  for done, range in ranges {
    invariant every each in kept {
      every later in ranges[done..] { each.from <= later.from }
    }

    invariant every dated: Days { some_meets(kept, dated) == some_meets(ranges[..done], dated) }

    if kept.last() is some(last) and range.until <= last.until { continue }
    kept.push(range)
  }

  DaySet { ranges: kept }
}

pub fn DaySet.look_up(self, dated: Days) -> Bool {
  claim result == @any_meets(dated)

  begun = @ranges.partition_point(range => range.from < dated.until)
  begun > 0 and dated.from < @ranges[begun - 1].until
}

// Whether one of its ranges has all of these days.
pub fn DaySet.has_all(self, days: Days) -> Bool {
  claim every dated: Days {
    if result and days.meet(dated) { @any_meets(dated) }
  }

  @look_up(days.inside_out())
}
