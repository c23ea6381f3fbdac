// Judges a label by all of a recall's lines for its product. There may be thousands, so they're
// sorted into blocks, and a block is skipped if none of its lines could make the verdict worse.
// Blocks go by the order of lots alone. What their lines leave in doubt is looked up separately.
import ./doubts { Doubts }
import ./matching { Label, Line, Verdict, worse }

const block_size = 100  // the square root of the most lines that a recall has

type Block { span: Line, lines: List<Line> }
  claim every line in @lines { @span.spans(line) }

pub type LineSet { blocks: List<Block>, doubts: Doubts }

// The worst verdict of any line.
pub spec fn LineSet.verdict_on(self, label: Label) -> Verdict {
  if @finds(label, :affected) { return :affected }
  is_in_doubt = label.lot?.lot is some(lot) and @doubts.include(lot.letters(), label.days())
  if is_in_doubt or @finds(label, :possibly_affected) { :possibly_affected } else { :clear }
}

spec fn LineSet.finds(self, label: Label, verdict: Verdict) -> Bool {
  any block in @blocks { some_finds(block.lines, label, verdict) }
}

spec fn some_finds(lines: [Line], label: Label, verdict: Verdict) -> Bool {
  any line in lines { line.judge_by_order(label) == verdict }
}

// The lines have to be for one product.
pub fn LineSet.new(take lines: List<Line>) -> LineSet {
  claim every label: Label {
    if every line in old lines { line.product.key == label.product.key } {
      (result.verdict_on(label) is :clear)
          == (every line in old lines { line.judge(label) is :clear })
        and (result.verdict_on(label) is :affected)
          == any line in old lines { line.judge(label) is :affected }
    }
  }

  doubted = Doubts(lines.filter_map(line => line.doubt()))
  lines.sort_by(line => line.start())  // The order affects only the speed.
  var blocks = List<Block>()
  while not lines.is_empty() {
    invariant every label: Label, verdict: Verdict {
      some_finds(old lines, label, verdict)
        == (some_finds(lines, label, verdict)
          or any block in blocks { some_finds(block.lines, label, verdict) })
    }

    blocks.push(Block(lines.split_off(max(lines.size - block_size, 0))))
  }

  LineSet { blocks, doubts: doubted }
}

fn Block.new(take lines: List<Line>) -> Block {
  require not lines.is_empty()
  claim identical(result.lines, old lines)

  var span = lines[0]
  for at in 1..lines.size { span = span.widened(lines[at]) }

  Block { span, lines }
}

pub fn LineSet.judge(self, label: Label) -> Verdict {
  claim result == @verdict_on(label)

  is_in_doubt = label.lot?.lot is some(lot) and @doubts.cover(lot.letters(), label.days())
  var verdict: Verdict = if is_in_doubt { :possibly_affected } else { :clear }
  for block in @blocks {
    if worse(verdict, block.span.judge_by_order(label)) != verdict {
      verdict = worse(verdict, judge_by_all(block.lines, label))
    }
  }

  verdict
}

fn judge_by_all(lines: [Line], label: Label) -> Verdict {
  claim (result is :clear) == lines.all(line => line.judge_by_order(label) is :clear)
  claim (result is :affected) == lines.any(line => line.judge_by_order(label) is :affected)

  var verdict = Verdict.clear
  for line in lines { verdict = worse(verdict, line.judge_by_order(label)) }
  verdict
}
