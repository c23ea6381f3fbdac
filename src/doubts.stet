// A range such as JAN15 to MAR20 may take in lots that the alphabet puts outside it, such as FEB01.
// Those lots are in doubt, and so are lots of another pattern. Their order doesn't matter, so
// doubts are looked up by date.
import time { Date }
import ./codes { Letters }

// Day numbers, up to but not including `until`.
pub data Days { from: Int, until: Int }

pub fn days(first: Date?, last: Date?) -> Days {
  Days {
    from: if first is some(date) { date.day_number() } else { Int.min_value() },
    until: if last is some(date) { date.day_number() + 1 } else { Int.max_value() },
  }
}

pub fn Days.meet(self, other: Days) -> Bool { @from < other.until and other.from < @until }

// From the last day to the first. Other days meet that just if they have all of these.
pub fn Days.inside_out(self) -> Days { Days { from: @until - 1, until: @from + 1 } }

// Every lot that may be dated in `days` is in doubt, unless it has the letters in `except`. For a
// doubt about patterns, the letters are a pattern's, such as "AA9".
pub data Doubt { days: Days, except: Letters? }

pub fn Doubt.covers(self, letters: Letters, dated: Days) -> Bool {
  @except != letters and @days.meet(dated)
}

// How long some doubts last. The longest of them lasts `until`, but leaves out the letters in
// `except`, which the others keep in doubt until `except_until`.
data Reach {
  until: Int = Int.min_value(),
  except: Letters? = none,
  except_until: Int = Int.min_value(),
} where except_until <= until

fn Reach.until_for(self, letters: Letters) -> Int {
  if @except == letters { @except_until } else { @until }
}

fn Reach.add(edit self, doubt: Doubt) {
  claim every letters: Letters {
    was = (old self).until_for(letters)
    @until_for(letters) == if doubt.except == letters { was } else { max(was, doubt.days.until) }
  }

  until = doubt.days.until
  if doubt.except == @except {
    @until = max(@until, until)
  } else if until <= @until {
    @except_until = max(@except_until, until)
  } else {
    self = Reach { until, except: doubt.except, except_until: @until }
  }
}

// The reach of the doubts that have begun by the day `from`.
data Step { from: Int, reach: Reach }

pub type Doubts { steps: List<Step> }
  claim are_rising(@steps)

spec fn are_rising(steps: [Step]) -> Bool {
  every later in 0..steps.size {
    every earlier in 0..later {
      steps[earlier].from <= steps[later].from and every letters: Letters {
        steps[earlier].reach.until_for(letters) <= steps[later].reach.until_for(letters)
      }
    }
  }
}

spec fn some_step_covers(steps: [Step], letters: Letters, dated: Days) -> Bool {
  any step in steps {
    step.from < dated.until and dated.from < step.reach.until_for(letters)
  }
}

pub spec fn Doubts.include(self, letters: Letters, dated: Days) -> Bool {
  some_step_covers(@steps, letters, dated)
}

pub fn Doubts.new(take doubts: List<Doubt>) -> Doubts {
  claim every letters: Letters, dated: Days {
    result.include(letters, dated) == any doubt in old doubts { doubt.covers(letters, dated) }
  }

  doubts.sort_by_int(doubt => doubt.days.from)
  var steps = List<Step>(), reach = Reach {}
  for done, doubt in doubts {
    invariant every step in steps {
      every later in doubts[done..] { step.from <= later.days.from }
    }

    invariant every letters: Letters {
      every step in steps { step.reach.until_for(letters) <= reach.until_for(letters) }
    }

    invariant every letters: Letters, dated: Days {
      (dated.from < reach.until_for(letters))
        == any each in doubts[..done] { each.except != letters and dated.from < each.days.until }
    }

    invariant every letters: Letters, dated: Days {
      some_step_covers(steps, letters, dated)
        == any each in doubts[..done] { each.covers(letters, dated) }
    }

    reach.add(doubt)
    steps.push(Step { from: doubt.days.from, reach })
  }

  Doubts { steps }
}

pub fn Doubts.cover(self, letters: Letters, dated: Days) -> Bool {
  claim result == @include(letters, dated)

  begun = @steps.partition_point(step => step.from < dated.until)
  begun > 0 and dated.from < @steps[begun - 1].reach.until_for(letters)
}
