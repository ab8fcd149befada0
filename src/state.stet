// The stored data, and the rules that every change to it follows.
import time { Date }
import server/saved_state { Tx }
import server/store
import ./prefix { Prefix }

// Names go in paths and in routers' configuration, so they have one spelling and need no escaping.
pub type Name = Text
  where is_name(it),
    "must be 1 to 64 lower-case letters, digits, dots, dashes or underscores, from a letter or digit"

fn is_name(text: Str) -> Bool {
  text.size <= 64
    and text.get(0) is some('a'..='z' | '0'..='9')
    and text.bytes.all(byte => byte is 'a'..='z' | '0'..='9' | '.' | '-' | '_')
}

pub data Campaign { old_prefix: Prefix, new_prefix: Prefix, start_date: Date }

pub type State { pub campaigns: store.Table<Text, Campaign> = store.Table() }
pub State is store.Tables

pub const database = saved_state.Database<State>.new()

pub State is saved_state.Stored {
  fn rules(before: State, after: State, edit tx: Tx) {
    // A new table won't compile until it's listed here.
    State { campaigns } = after

    same_old_prefix = campaigns.all_changes(before.campaigns, (_, was, now) => {
      was is none or now is none or was?.old_prefix == now?.old_prefix
    })

    tx.guard_rule("a campaign's old prefix never changes", same_old_prefix)
  }
}
