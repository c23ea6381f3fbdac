// Judges a label by all of a recall's lines for one product. There may be thousands, so each way in
// which a line can cover a label is looked up, and no line is tried by itself.
//
// The lookups here, and in DaySet, LotRanges and Doubts, come in pairs. One that begins with `any_`
// is a spec, which says what the answer is and never runs. `look_up` is the search that finds it.
import ./codes { Letters, Pattern }
import ./day_set { DaySet }
import ./days { Days }
import ./doubts { Doubts }
import ./lot_ranges { LotRange, LotRanges }
import ./matching { Label, Line, Verdict }

pub type LineSet {
  product: Text,
  every_lot: DaySet,                    // the lines that give no lots
  by_pattern: Map<Pattern, LotRanges>,  // those whose lots can be compared
  pattern_doubts: Doubts<Pattern>,
  letter_doubts: Doubts<Letters>,
}

// The worst verdict of any line.
pub spec fn LineSet.verdict_on(self, label: Label) -> Verdict {
  matching.given_product(@product, label, @verdict_by_ranges(label))
}

spec fn LineSet.verdict_by_ranges(self, label: Label) -> Verdict {
  dated = label.days()
  if @any_has_lot(label, dated) {
    return if @any_has_lot(label, dated.inside_out()) { :affected } else { :possibly_affected }
  }

  if @any_leaves_in_doubt(label) { :possibly_affected } else { :clear }
}

spec fn LineSet.any_leaves_in_doubt(self, label: Label) -> Bool {
  @pattern_doubts.any_applies(label.pattern(), label.days())
    or (label.lot?.lot is some(lot) and @letter_doubts.any_applies(lot.letters(), label.days()))
}

spec fn LineSet.any_has_lot(self, label: Label, dated: Days) -> Bool {
  @every_lot.any_meets(dated)
    or (label.lot?.lot is some(lot)
      and not lot.has_gap
      and @by_pattern.get(lot.pattern) is some(ranges)
      and ranges.any_has(lot.place, dated))
}

pub fn LineSet.new(product: Str, lines: [Line]) -> LineSet {
  proved require every line in lines { line.product.key == product }
  claim every label: Label {
    (result.verdict_on(label) is :clear) == (every line in lines { line.judge(label) is :clear })
      and (result.verdict_on(label) is :affected)
        == any line in lines { line.judge(label) is :affected }
  }

  set = LineSet {
    product,
    every_lot: DaySet(lines.filter_map(line => line.days_of_every_lot())),
    by_pattern: ranges_by_pattern(lines),
    pattern_doubts: Doubts(lines.map(line => line.pattern_doubt())),
    letter_doubts: Doubts(lines.filter_map(line => line.letter_doubt())),
  }

  prove every label: Label, dated: Days {
    set.any_has_lot(label, dated) == any line in lines { line.has_lot(label, dated) }
  }

  prove every label: Label {
    set.any_leaves_in_doubt(label) == any line in lines { line.leaves_in_doubt(label) }
  }

  prove every label: Label {
    every line in lines { line.is_judged_by_its_parts(label) }
  } by {
    matching.the_parts_give_the_verdict(line, label)
  }

  set
}

fn ranges_by_pattern(lines: [Line]) -> Map<Pattern, LotRanges> {
  claim every pattern: Text, place: Text, dated: Days {
    (result.get(pattern) is some(ranges) and ranges.any_has(place, dated))
      == any line in lines { line.pattern() == pattern and line.range().has(place, dated) }
  }

  var by_pattern = Map<Pattern, LotRanges>()
  groups = group_ranges(lines)
  for pattern, group in groups {
    invariant every each: Text {
      by_pattern.has(each) == (groups.has(each) and not _rest.has(each))
    }

    invariant every each: Text, place: Text, dated: Days {
      if by_pattern.get(each) is some(ranges) {
        ranges.any_has(place, dated) == has_range(groups, each, place, dated)
      }
    }

    by_pattern[pattern] = LotRanges(group)
  }

  by_pattern
}

type Groups = Map<Pattern, List<LotRange>>

spec fn has_range(groups: Groups, pattern: Str, place: Str, dated: Days) -> Bool {
  groups.get(pattern) is some(ranges) and any range in ranges { range.has(place, dated) }
}

fn group_ranges(lines: [Line]) -> Groups {
  claim every pattern: Text, place: Text, dated: Days {
    has_range(result, pattern, place, dated)
      == any line in lines { line.pattern() == pattern and line.range().has(place, dated) }
  }

  var groups = Groups()
  for done, line in lines {
    invariant every pattern: Text, place: Text, dated: Days {
      has_range(groups, pattern, place, dated) == any each in lines[..done] {
        each.pattern() == pattern and each.range().has(place, dated)
      }
    }

    if line.pattern() is some(pattern) { groups.get_or_insert(pattern, []).push(line.range()) }
  }

  groups
}

pub fn LineSet.judge(self, label: Label) -> Verdict {
  claim result == @verdict_on(label)

  matching.given_product(@product, label, @judge_ranges(label))
}

fn LineSet.judge_ranges(self, label: Label) -> Verdict {
  claim result == @verdict_by_ranges(label)

  // A line that has the label's lot on some day that it may be dated makes it possibly affected.
  // It's affected only if one has it on all of those days, which is what `inside_out` asks. The two
  // differ for a label with no date, which only a line with no dates is sure of.
  dated = label.days()
  if @look_up_lot(label, dated) {
    return if @look_up_lot(label, dated.inside_out()) { :affected } else { :possibly_affected }
  }

  is_in_doubt = @pattern_doubts.look_up(label.pattern(), dated)
    or (label.lot?.lot is some(lot) and @letter_doubts.look_up(lot.letters(), dated))
  if is_in_doubt { :possibly_affected } else { :clear }
}

// Whether some line surely has the label's lot, and meets these days.
fn LineSet.look_up_lot(self, label: Label, dated: Days) -> Bool {
  claim result == @any_has_lot(label, dated)

  if @every_lot.look_up(dated) { return true }
  lot = label.lot?.lot else return false
  ranges = @by_pattern.get(lot.pattern) else return false
  not lot.has_gap and ranges.look_up(lot.place, dated)
}
