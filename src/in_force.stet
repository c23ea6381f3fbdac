// Which accepted recalls name each product. Drafts and withdrawn recalls pile up for good, so
// whatever asks about quarantine starts here, and never meets them. The table isn't saved: it's
// filled at each start, and State.rules proves that every change keeps it up to date.
import ./recall_lines { is_named, products_of }
import ./state { LineKey, Restored, State }

pub spec fn is_accepted(state: State, recall: Str) -> Bool {
  state.recalls.row(recall)?.status == :accepted
}

pub spec fn has(state: State, product: Str, recall: Str) -> Bool {
  state.in_force.row((product, recall)) is not none
}

pub spec fn has_line(state: State, key: LineKey) -> Bool {
  (recall, _) = key
  state.lines.row(key) is some(line) and has(state, line.product.key, recall)
}

spec fn should_have(state: State, product: Str, recall: Str) -> Bool {
  is_accepted(state, recall) and is_named(state, product, recall)
}

pub spec fn is_up_to_date(state: State) -> Bool {
  every code: Text, id: Text { has(state, code, id) == should_have(state, code, id) }
}

pub fn add(edit state: State, recall: Str) {
  claim every code: Text, id: Text {
    has(state, code, id)
      == (has(old state, code, id) or (id == recall and is_named(state, code, recall)))
  }

  products = products_of(state, recall)
  for done, product in products {
    invariant every code: Text, id: Text {
      has(state, code, id)
        == (has(old state, code, id) or (id == recall and products[..done].has(code)))
    }

    state.in_force.put((product, recall), ())
  }
}

pub fn remove(edit state: State, recall: Str) {
  claim every code: Text, id: Text {
    has(state, code, id)
      == (has(old state, code, id) and not (id == recall and is_named(state, code, recall)))
  }

  products = products_of(state, recall)
  for done, product in products {
    invariant every code: Text, id: Text {
      has(state, code, id)
        == (has(old state, code, id) and not (id == recall and products[..done].has(code)))
    }

    state.in_force.remove((product, recall))
  }
}

// ## Filling it at a start
//
// That takes many changes, so the proof has four parts:
// 1. The table is right so far when the store opens, by the first lemma below.
// 2. Every change keeps it so, and a start that has finished stays finished, by State.rules.
// 3. No request is served until the start has finished, by the claim in main.stet.
// 4. The table is then up to date, by the second lemma.

const only_row = 0

fn restored(state: State) -> Restored { state.restored.get(only_row) else :nothing }

// Whether the start has finished.
pub fn is_filled(state: State) -> Bool {
  claim result == (state.restored.row(only_row) == :all)

  restored(state) is :all
}

spec fn is_restored(state: State, recall: Str) -> Bool {
  match state.restored.row(only_row) else :nothing {
    :nothing => false
    :through(last) => recall <= last
    :all => true
  }
}

// It has nothing that it shouldn't, and lacks nothing of the recalls that have been restored.
pub spec fn is_right_so_far(state: State) -> Bool {
  every code: Text, id: Text {
    (if has(state, code, id) { should_have(state, code, id) })
      and if is_restored(state, id) and should_have(state, code, id) { has(state, code, id) }
  }
}

// This holds whenever a request is served.
pub spec fn is_ready(state: State) -> Bool { is_right_so_far(state) and is_filled(state) }

pub spec fn keeps_what_is_restored(after: State, before: State) -> Bool {
  (if is_right_so_far(before) { is_right_so_far(after) })
    and if is_filled(before) { is_filled(after) }
}

// The store opens with its unsaved tables empty, whatever the others have.
pub proof fn it_opens_right_so_far(state: State) {
  require identical(state.in_force, State {}.in_force)
  require identical(state.restored, State {}.restored)
  claim is_right_so_far(state)
}

pub proof fn a_start_restores_every_recall(state: State) {
  require is_ready(state)
  claim is_up_to_date(state)
}

const rows_in_a_change = 100

// One change for all of the recalls would take several times the table's memory, and one for each
// short recall would be slow. So this stops after the recall that brings it to `rows_in_a_change`.
pub fn restore_some(edit state: State) {
  claim keeps_what_is_restored(state, old state)
  claim if is_up_to_date(old state) { is_up_to_date(state) }

  enough = state.in_force.size() + rows_in_a_change
  while not is_filled(state) and state.in_force.size() < enough { restore_next(edit state) }
}

// Restores one more accepted recall, or else records that the start has finished.
fn restore_next(edit state: State) {
  claim keeps_what_is_restored(state, old state)
  claim if is_up_to_date(old state) { is_up_to_date(state) }

  if next_to_restore(state) is some(recall) {
    add(edit state, recall)
    state.restored.put(only_row, :through(recall))
  } else {
    state.restored.put(only_row, :all)
  }
}

fn next_to_restore(state: State) -> Text? {
  claim if result is some(next) { is_accepted(state, next) and not is_restored(state, next) }
  claim every id: Text {
    if is_accepted(state, id) and not is_restored(state, id) { result is some(next) and next <= id }
  }

  so_far = restored(state)
  left = match so_far {
    :nothing => state.recalls.all()
    :through(last) => state.recalls.all().after(last)
    :all => return none
  }

  for row in left {
    invariant every id: Text {
      if is_accepted(state, id) and not is_restored(state, id) { _rest.rows_left().has(id) }
    }

    if row.read(recall => recall.status is :accepted) { return row.key() }
  }

  none
}
