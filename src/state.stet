// What the server saves. Rows are held in memory, and synced to a log on disk before the reply is
// sent. The rules that they follow are in rules/, by subject.
//
// One transaction is called a *write* here, since a *change* is a recorded repair. The exception is
// the store's own `all_changes`, which tests each row that a write adds, edits or removes.
part rules/entries, rules/parts, rules/people, rules/rounds, validity

import server/members
import server/private_rows { Private }
import server/saved_state
import server/store
import ./entries { Entries, Entry }
import ./naming
import ./records { Call, Change, Names, Part, Round, Signature }
import ./roles { Role }
import ./signers

// A form shows the message that follows each `where`.
pub type UserName = Text
  where not it.is_blank() and it.char_count() <= 100, "Enter a name of up to 100 characters."

pub type State {
  // By user id. Show these to others, and not email addresses.
  pub names: store.Table<Text, UserName> = store.Table(),

  // By user id and name, each name that someone has changed since joining. It stays theirs.
  pub former_names: store.Table<(Text, Text), (), store.InMemory, FormerNameIndexes> =
    store.Table(),

  // By the id of someone whose invitation is waiting, the id of whoever sent its latest link. One
  // that an earlier release saved has no row.
  pub senders: store.Table<Text, Text> = store.Table(),

  pub parts: store.Table<Text, Part, store.InMemory, PartIndexes> = store.Table(),  // by id
  pub rounds: store.Table<Int, Round> = store.Table(),  // by number, from 1

  // By the round's number and the entry's. An entry's owner is the engineer who recorded it.
  pub calls: store.Table<(Int, Int), Private<Call>> = store.Table(),
  pub changes: store.Table<(Int, Int), Private<Change>> = store.Table(),
}

pub State is store.Tables

// The index isn't unique, since an earlier release may have saved two names that look the same.
pub data PartIndexes { name: store.Index<Text> }

pub PartIndexes is store.Indexes<Text, Part> {
  fn add_keys(edit self, _id: Text, part: Part) { @name.add(naming.key(part.name)) }
}

pub data FormerNameIndexes { name: store.Index<Text> }

pub FormerNameIndexes is store.Indexes<(Text, Text), ()> {
  fn add_keys(edit self, key: (Text, Text), _row: ()) { @name.add(naming.key(key.1)) }
}

// Each former name that looks like `name`, after its owner's id.
pub fn State.former_names_like(self, name: Str) -> List<(Text, Text)> {
  claim every key: (Text, Text) {
    result.has(key)
      == (@former_names.row(key) is not none and naming.key(key.1) == naming.key(name))
  }

  @former_names.all_with_key(it => it.name, naming.key(name)).keys()
}

pub const database = saved_state.Database<State>.new()

// Users sign in with an email address that they've shown is theirs. Their session is in a cookie.
pub const store_options: saved_state.Options = saved_state.Options {
  members: members.Options {
    token_transport: :cookie,
    names: :confirmed_emails,
    // So that an admin who leaves can be removed by another.
    top_role: Role.admin.rank(),
  },
}

pub State is saved_state.Stored {
  keeps_members = true
  keeps_jobs = true
  staff_role = Role.lead.rank()  // The lowest rank for an export that takes `Staff`.

  // This runs after every write, whichever mutation or job made it. If a rule is broken, nothing is
  // saved, and the log names the first. state.tests breaks each one on purpose.
  fn rules(before: State, after: State, edit tx: saved_state.Tx) {
    // A new table won't compile until it's listed here, and it needs rules of its own.
    State { names: _, former_names: _, senders: _, parts: _, rounds: _, calls: _, changes: _ } =
      after

    part_rules(before, after, edit tx)
    round_rules(before, after, edit tx)
    call_rules(before, after, edit tx)
    change_rules(before, after, edit tx)
    name_rules(before, after, edit tx)
    invitation_rules(before, after, edit tx)

    // No write can trip the invariants.
    if not tx.skips_proof {
      proved require if before.is_valid() { after.is_valid() }
    }
  }

  // These also run on all of the saved rows when a new release starts, so `is_valid` is true
  // whichever release saved them.
  fn invariants(before: State, after: State, edit checks: saved_state.Checks) {
    parts_agree = part_invariants(before, after, edit checks)
    rounds_agree = round_invariants(before, after, edit checks)
    calls_agree = call_invariants(before, after, edit checks)
    changes_agree = change_invariants(before, after, edit checks)

    // The prover only looks inside a guard that the condition names. So each subject returns
    // whether its guards held, and this takes two lines.
    spec all_hold = parts_agree and rounds_agree and calls_agree and changes_agree
    proved require if before.is_valid() and checks.have_passed() { all_hold }
    proved require if before.is_valid() and checks.have_passed() and all_hold { after.is_valid() }
  }
}

fn is_by_lead(tx: saved_state.Tx) -> Bool { tx.role >= Role.lead.rank() }

// How whoever is writing has to sign.
fn writers_signature(before: State, tx: saved_state.Tx) -> Signature {
  Signature { name: before.names.get(tx.user_id) else "", at: tx.now }
}
