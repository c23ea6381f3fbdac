// Lemmas for progress.stet. They show that taking the reported units off a package's total gives
// the sum of what's outstanding of each receipt.
part of progress

type Done = SpecMap<Text, Reported>

spec fn packages_of(done: Done, receipt: Str) -> Int {
  reported = done.get(receipt) else return 0
  reported.destroyed + reported.handed_out
}

spec fn units_among(entries: [MapEntry<Text, Size>], done: Done) -> Int {
  entries.sum(entry => entry.value * packages_of(done, entry.key))
}

proof fn one_more_receipt(units: Map<Text, Size>, done: Done, receipt: Text, reported: Reported) {
  require packages_of(done, receipt) == 0
  claim units_among(units.entry_list(), done.with_entry(receipt, reported))
    == units_among(units.entry_list(), done)
      + (units.get(receipt) else 0) * (reported.destroyed + reported.handed_out)

  entries = units.entry_list()
  if entries.find_where(entry => entry.key == receipt) is some(at) {
    sum_differs_at(
      entries,
      at,
      entry => entry.value * packages_of(done.with_entry(receipt, reported), entry.key),
      entry => entry.value * packages_of(done, entry.key),
    )
  }
}

proof fn all_receipts_done(
  entries: [MapEntry<Text, Size>],
  done: Done,
  sent: Int,
  answers: Answers,
) {
  require every id: Text {
    packages_of(done, id) == sent - answers.returned - answers.exact_outstanding(sent, id)
  }

  claim entries.sum(entry => entry.value * answers.exact_outstanding(sent, entry.key))
    == entries.sum(entry => entry.value) * (sent - answers.returned) - units_among(entries, done)

  if entries.last() is some(last) {
    all_receipts_done(entries[..entries.size - 1], done, sent, answers)
  }
}

proof fn nothing_cancels_out(units: Map<Text, Size>, sent: Int, answers: Answers) {
  claim if every id: Text { answers.exact_outstanding(sent, id) >= 0 } {
    units_outstanding(units, sent, answers) >= 0 and every id, count in units {
      if count > 0 and answers.exact_outstanding(sent, id) > 0 {
        units_outstanding(units, sent, answers) > 0
      }
    }
  }
}
