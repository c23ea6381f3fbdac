import ./codes { Letters }

type Day = Int where 0 <= it <= 8
type Letter = u8 where 'A' <= it <= 'C'

fn between(a: Day, b: Day) -> Days { Days { from: min(a, b), until: max(a, b) + 1 } }
fn letters(letter: Letter) -> Letters { [letter] }

// The claims don't say that building or searching the steps never panics.
test "doubts apply together just where they apply one by one" (
  drawn: List<(Day, Day, Letter?)>,
  letter: Letter,
  day: Day?,
) {
  all = drawn.map(((a, b, except)) => Doubt {
    days: between(a, b),
    except: except.map(one => letters(one)),
  })

  dated = if day is some(known) { between(known, known) } else { Days.between(none, none) }
  expect Doubts(all).look_up(letters(letter), dated)
    == all.any(doubt => doubt.applies(letters(letter), dated))
}
