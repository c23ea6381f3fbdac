// The stored data, and the rules that every change to it has to follow.
import time { Date }
import server/saved_state { Tx }
import server/store

// An account's role. Pantries have 0, and a higher role includes the lower ones.
pub const coordinator_role = 1
pub const admin_role = 2

pub type Quantity = Int where 1 <= it <= 1_000_000_000
pub type Name = Text where not it.is_blank() and it.size <= 200, "must be 1 to 200 bytes"
pub type Code = Text where it.size <= 64

// What could be read on a donation's label.
pub data Label { product: Code, lot: Code? = none, date: Date? = none }

// Some units of one product that arrived together, with the same label.
pub data Receipt { name: Name, donor: Name?, label: Label, quantity: Quantity, at: Moment }

pub data Pantry { name: Text }

pub type State {
  pub pantries: store.Table<Text, Pantry> = store.Table(),  // by the id of the pantry's account
  pub receipts: store.Table<Text, Receipt> = store.Table(),
}

pub State is store.Tables

pub const database = saved_state.Database<State>.new()

pub State is saved_state.Stored {
  keeps_members = true

  fn rules(before: State, after: State, edit tx: Tx) {
    State { pantries, receipts } = after  // A new table won't compile until it's listed here.

    is_unchanged = pantries.all_changes(before.pantries, (_, _, _) => false)
      and receipts.all_changes(before.receipts, (_, _, _) => false)
    tx.guard_rule(
      "only a coordinator changes the records",
      tx.role >= coordinator_role or is_unchanged,
    )

    history_is_fixed = pantries.all_old_rows(before.pantries, _ => false)
      and receipts.all_old_rows(before.receipts, _ => false)
    kept_history = tx.keeps_rule("history is never rewritten", history_is_fixed)
    proved require kept_history
  }
}
