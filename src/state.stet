// The stored data, and the rules that every change to it follows.
import server/saved_state { Tx }
import server/store

// Staff choose a mast's id, such as "kibera-2", since technicians and sign-in pages have to know
// it.
pub type MastId = Text
  where 1 <= it.size <= 40 and it.bytes.all(byte => byte is 'a'..='z' | '0'..='9' | '-'),
    "must be 1 to 40 lower-case letters, digits and hyphens"

pub type Place = Text where not it.is_blank() and it.size <= 200, "must be 1 to 200 bytes of text"

pub data Mast { place: Place }

pub type State { pub masts: store.Table<Text, Mast> = store.Table() }
pub State is store.Tables

pub const database = saved_state.Database<State>.new()

pub State is saved_state.Stored {
  keeps_members = true

  fn rules(before: State, after: State, edit tx: Tx) {
    // A new table won't compile until it's listed here.
    State { masts } = after

    tx.guard_rule(
      "a mast is never changed or removed",
      masts.all_old_rows(before.masts, _ => false),
    )
  }
}
