// Judges a label by all of a recall's lines for one product. There may be thousands, so each way in
// which a line can cover a label is looked up, and no line is tried by itself.
import ./day_set { DaySet }
import ./doubts { Days, Doubts }
import ./lot_ranges { LotRange, LotRanges }
import ./matching { Label, Line, Verdict }

pub type LineSet {
  product: Text,
  every_lot: DaySet,                 // the lines that give no lots
  by_pattern: Map<Text, LotRanges>,  // those whose lots can be compared
  pattern_doubts: Doubts,
  letter_doubts: Doubts,
}

// The worst verdict of any line.
pub spec fn LineSet.verdict_on(self, label: Label) -> Verdict {
  matching.given_product(@product, label, @verdict_by_ranges(label))
}

spec fn LineSet.verdict_by_ranges(self, label: Label) -> Verdict {
  if @includes(label, label.days()) {
    return if @includes(label, label.days().inside_out()) { :affected } else { :possibly_affected }
  }

  if @has_doubts_of(label) { :possibly_affected } else { :clear }
}

spec fn LineSet.has_doubts_of(self, label: Label) -> Bool {
  @pattern_doubts.include(label.pattern().bytes, label.days())
    or (label.lot?.lot is some(lot) and @letter_doubts.include(lot.letters(), label.days()))
}

spec fn LineSet.includes(self, label: Label, dated: Days) -> Bool {
  @every_lot.include(dated)
    or (label.lot?.lot is some(lot)
      and not lot.has_gap
      and @by_pattern.get(lot.pattern) is some(ranges)
      and ranges.include(lot.place, dated))
}

pub fn LineSet.new(product: Str, lines: [Line]) -> LineSet {
  proved require every line in lines { line.product.key == product }
  claim every label: Label {
    (result.verdict_on(label) is :clear) == (every line in lines { line.judge(label) is :clear })
      and (result.verdict_on(label) is :affected)
        == any line in lines { line.judge(label) is :affected }
  }

  set = LineSet {
    product,
    every_lot: DaySet(lines.filter_map(line => line.days_of_every_lot())),
    by_pattern: ranges_by_pattern(lines),
    pattern_doubts: Doubts(lines.map(line => line.pattern_doubt())),
    letter_doubts: Doubts(lines.filter_map(line => line.letter_doubt())),
  }

  prove every label: Label, dated: Days {
    set.includes(label, dated) == any line in lines { line.takes_in(label, dated) }
  }

  prove every label: Label {
    set.has_doubts_of(label) == any line in lines { line.leaves_in_doubt(label) }
  }

  prove every label: Label {
    every line in lines { line.is_judged_by_its_parts(label) }
  } by {
    matching.the_parts_give_the_verdict(line, label)
  }

  set
}

fn ranges_by_pattern(lines: [Line]) -> Map<Text, LotRanges> {
  claim every pattern: Text, place: Text, dated: Days {
    (result.get(pattern) is some(ranges) and ranges.include(place, dated)) == any line in lines {
      line.pattern() == pattern and line.range().covers(place, dated)
    }
  }

  var by_pattern = Map<Text, LotRanges>()
  groups = group_ranges(lines)
  for pattern, group in groups {
    invariant every each: Text {
      by_pattern.has(each) == (groups.has(each) and not _rest.has(each))
    }

    invariant every each: Text, place: Text, dated: Days {
      if by_pattern.get(each) is some(ranges) {
        ranges.include(place, dated) == has_range(groups, each, place, dated)
      }
    }

    by_pattern[pattern] = LotRanges(group)
  }

  by_pattern
}

type Groups = Map<Text, List<LotRange>>

spec fn has_range(groups: Groups, pattern: Str, place: Str, dated: Days) -> Bool {
  groups.get(pattern) is some(ranges) and any range in ranges { range.covers(place, dated) }
}

fn group_ranges(lines: [Line]) -> Groups {
  claim every pattern: Text, place: Text, dated: Days {
    has_range(result, pattern, place, dated) == any line in lines {
      line.pattern() == pattern and line.range().covers(place, dated)
    }
  }

  var groups = Groups()
  for done, line in lines {
    invariant every pattern: Text, place: Text, dated: Days {
      has_range(groups, pattern, place, dated) == any each in lines[..done] {
        each.pattern() == pattern and each.range().covers(place, dated)
      }
    }

    if line.pattern() is some(pattern) { groups.get_or_insert(pattern, []).push(line.range()) }
  }

  groups
}

pub fn LineSet.judge(self, label: Label) -> Verdict {
  claim result == @verdict_on(label)

  matching.given_product(@product, label, @judge_ranges(label))
}

fn LineSet.judge_ranges(self, label: Label) -> Verdict {
  claim result == @verdict_by_ranges(label)

  dated = label.days()
  if @takes_in(label, dated) {
    return if @takes_in(label, dated.inside_out()) { :affected } else { :possibly_affected }
  }

  is_in_doubt = @pattern_doubts.cover(label.pattern().bytes, dated)
    or (label.lot?.lot is some(lot) and @letter_doubts.cover(lot.letters(), dated))
  if is_in_doubt { :possibly_affected } else { :clear }
}

// Whether some line surely has the label's lot, and meets these days.
fn LineSet.takes_in(self, label: Label, dated: Days) -> Bool {
  claim result == @includes(label, dated)

  if @every_lot.meet(dated) { return true }
  lot = label.lot?.lot else return false
  ranges = @by_pattern.get(lot.pattern) else return false
  not lot.has_gap and ranges.cover(lot.place, dated)
}
