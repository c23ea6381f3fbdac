// A range such as JAN15 to MAR20 may have lots that the alphabet puts outside it, such as FEB01.
// Those lots are in doubt, and so are lots of another pattern. Their order doesn't matter, so
// doubts are looked up by date.
import ./days { Days }

// Every lot that may be dated in `days` is in doubt, unless it's of the kind in `except`. A LineSet
// sorts lots into kinds in two ways, so `K` is either their Letters or their Pattern.
pub data Doubt<K: Equal + Copy + Owned> { days: Days, except: K? }

pub fn Doubt.applies(self, kind: K, dated: Days) -> Bool { @except != kind and @days.meet(dated) }

// How long some doubts last. The longest of them lasts `until`, but leaves out the kind in
// `except`, which the others keep in doubt until `except_until`.
data Reach<K: Equal + Copy + Owned> {
  until: Int = Int.min_value(),
  except: K? = none,
  except_until: Int = Int.min_value(),
} where except_until <= until

fn Reach.until_for(self, kind: K) -> Int {
  if @except == kind { @except_until } else { @until }
}

fn Reach.add(edit self, doubt: Doubt<K>) {
  claim every kind: K {
    was = (old self).until_for(kind)
    @until_for(kind) == if doubt.except == kind { was } else { max(was, doubt.days.until) }
  }

  until = doubt.days.until
  if doubt.except == @except {
    @until = max(@until, until)
  } else if until <= @until {
    @except_until = max(@except_until, until)
  } else {
    self = Reach { until, except: doubt.except, except_until: @until }
  }
}

// The reach of the doubts that have begun by the day `from`.
data Step<K: Equal + Copy + Owned> { from: Int, reach: Reach<K> }

pub type Doubts<K: Equal + Copy + Owned> { steps: List<Step<K>> }
  claim are_rising(@steps)

spec fn are_rising<K: Equal + Copy + Owned>(steps: [Step<K>]) -> Bool {
  every later in 0..steps.size {
    every earlier in 0..later {
      steps[earlier].from <= steps[later].from and every kind: K {
        steps[earlier].reach.until_for(kind) <= steps[later].reach.until_for(kind)
      }
    }
  }
}

spec fn some_step_applies<K: Equal + Copy + Owned>(steps: [Step<K>], kind: K, dated: Days) -> Bool {
  any step in steps {
    step.from < dated.until and dated.from < step.reach.until_for(kind)
  }
}

pub spec fn Doubts.any_applies(self, kind: K, dated: Days) -> Bool {
  some_step_applies(@steps, kind, dated)
}

pub fn Doubts.new(take doubts: List<Doubt<K>>) -> Doubts<K> {
  claim every kind: K, dated: Days {
    result.any_applies(kind, dated) == any doubt in old doubts { doubt.applies(kind, dated) }
  }

  doubts.sort_by_int(doubt => doubt.days.from)
  var steps = List<Step<K>>(), reach = Reach<K> {}
  for done, doubt in doubts {
    invariant every step in steps {
      every later in doubts[done..] { step.from <= later.days.from }
    }

    invariant every kind: K {
      every step in steps { step.reach.until_for(kind) <= reach.until_for(kind) }
    }

    invariant every kind: K, dated: Days {
      (dated.from < reach.until_for(kind))
        == any each in doubts[..done] { each.except != kind and dated.from < each.days.until }
    }

    invariant every kind: K, dated: Days {
      some_step_applies(steps, kind, dated)
        == any each in doubts[..done] { each.applies(kind, dated) }
    }

    reach.add(doubt)
    steps.push(Step { from: doubt.days.from, reach })
  }

  Doubts { steps }
}

pub fn Doubts.look_up(self, kind: K, dated: Days) -> Bool {
  claim result == @any_applies(kind, dated)

  begun = @steps.partition_point(step => step.from < dated.until)
  begun > 0 and dated.from < @steps[begun - 1].reach.until_for(kind)
}
