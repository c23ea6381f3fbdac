// Judges a label by all of a recall's lines for its product. There may be thousands, so they're
// sorted into blocks, and a block is skipped if none of its lines could make the verdict worse.
import ./matching { Label, Line, Verdict, worse }

const block_size = 100  // the square root of the most lines that a recall has

type Block { span: Line, lines: List<Line> }
  claim every line in @lines { @span.spans(line) }

pub type LineSet { blocks: List<Block> }

// The worst verdict of any line.
pub spec fn LineSet.verdict_on(self, label: Label) -> Verdict {
  if @finds(label, :affected) { return :affected }
  if @finds(label, :possibly_affected) { :possibly_affected } else { :clear }
}

pub spec fn LineSet.finds(self, label: Label, verdict: Verdict) -> Bool {
  any block in @blocks { some_finds(block.lines, label, verdict) }
}

pub spec fn some_finds(lines: [Line], label: Label, verdict: Verdict) -> Bool {
  any line in lines { line.judge(label) == verdict }
}

// The lines have to be for one product.
pub fn LineSet.new(take lines: List<Line>) -> LineSet {
  claim every label: Label, verdict: Verdict {
    result.finds(label, verdict) == some_finds(old lines, label, verdict)
  }

  lines.sort_by(line => line.start())  // The order affects only the speed.
  var blocks = List<Block>()
  while not lines.is_empty() {
    invariant every label: Label, verdict: Verdict {
      some_finds(old lines, label, verdict)
        == (some_finds(lines, label, verdict)
          or any block in blocks { some_finds(block.lines, label, verdict) })
    }

    blocks.push(Block(lines.split_off(max(lines.size - block_size, 0))))
  }

  LineSet { blocks }
}

fn Block.new(take lines: List<Line>) -> Block {
  require not lines.is_empty()
  claim identical(result.lines, old lines)

  var span = lines[0]
  for at in 1..lines.size { span = span.widened(lines[at]) }

  Block { span, lines }
}

pub fn LineSet.judge(self, label: Label) -> Verdict {
  claim result == @verdict_on(label)

  var verdict = Verdict.clear
  for block in @blocks {
    if worse(verdict, block.span.judge(label)) != verdict {
      verdict = worse(verdict, judge_by_all(block.lines, label))
    }
  }

  verdict
}

fn judge_by_all(lines: [Line], label: Label) -> Verdict {
  claim (result is :clear) == lines.all(line => line.judge(label) is :clear)
  claim (result is :affected) == lines.any(line => line.judge(label) is :affected)

  var verdict = Verdict.clear
  for line in lines { verdict = worse(verdict, line.judge(label)) }
  verdict
}
