// What the server saves, and the rules that it follows. Rows are held in memory, and each change is
// synced to a log on disk before the reply is sent.
part validity

import server/members
import server/private_rows { Private }
import server/saved_state
import server/store
import ./entries { Entries, Entry }
import ./naming
import ./records { Call, Change, Names, Part, Round, Signature }
import ./roles { Role }
import ./signers

// A form shows the message that follows each `where`.
pub type UserName = Text
  where not it.is_blank() and it.char_count() <= 100, "Enter a name of up to 100 characters."

pub type State {
  // By user id. Show these to others, and not email addresses.
  pub names: store.Table<Text, UserName> = store.Table(),

  // By user id and name, each name that someone has changed since joining. It stays theirs.
  pub former_names: store.Table<(Text, Text), (), store.InMemory, FormerNameIndexes> =
    store.Table(),

  // By the id of someone whose invitation is waiting, the id of whoever sent its latest link. One
  // that an earlier release saved has no row.
  pub senders: store.Table<Text, Text> = store.Table(),

  pub parts: store.Table<Text, Part, store.InMemory, PartIndexes> = store.Table(),  // by id
  pub rounds: store.Table<Int, Round> = store.Table(),  // by number, from 1

  // By the round's number and the entry's. An entry's owner is the engineer who recorded it.
  pub calls: store.Table<(Int, Int), Private<Call>> = store.Table(),
  pub changes: store.Table<(Int, Int), Private<Change>> = store.Table(),
}

pub State is store.Tables

// The index isn't unique, since an earlier release may have saved two names that look the same.
pub data PartIndexes { name: store.Index<Text> }

pub PartIndexes is store.Indexes<Text, Part> {
  fn add_keys(edit self, _id: Text, part: Part) { @name.add(naming.key(part.name)) }
}

pub data FormerNameIndexes { name: store.Index<Text> }

pub FormerNameIndexes is store.Indexes<(Text, Text), ()> {
  fn add_keys(edit self, key: (Text, Text), _row: ()) { @name.add(naming.key(key.1)) }
}

pub const database = saved_state.Database<State>.new()

// Users sign in with an email address that they've shown is theirs. Their session is in a cookie.
pub const store_options: saved_state.Options = saved_state.Options {
  members: members.Options {
    token_transport: :cookie,
    names: :confirmed_emails,
    // So that an admin who leaves can be removed by another.
    top_role: Role.admin.rank(),
  },
}

pub State is saved_state.Stored {
  keeps_members = true
  keeps_jobs = true
  staff_role = Role.lead.rank()  // The lowest rank for an export that takes `Staff`.

  // This runs after every change, whichever mutation, job or sign-up made it. If a rule is broken,
  // nothing is saved. state.tests breaks each one on purpose.
  fn rules(before: State, after: State, edit tx: saved_state.Tx) {
    State { names, former_names, senders, parts, rounds, calls, changes } = after
    is_lead = tx.role >= Role.lead.rank()

    only_own_name = names.all_changes(before.names, (member_id, _, _) => member_id == tx.user_id)
    kept_names = tx.keeps_rule("only a lead can set someone else's name", only_own_name or is_lead)
    proved require kept_names

    own_name_once_joined = names.all_changes(before.names, (member_id, _, _) => {
      member_id == tx.user_id or tx.members.get(member_id)?.invited != false
    })

    tx.guard_rule("once someone has joined, only they change their name", own_name_once_joined)

    old_name_is_kept = names.all_changes(before.names, (member_id, old_name, _) => {
      was = old_name else return true
      member_id != tx.user_id or former_names.has((member_id, was))
    })

    tx.guard_rule("a name stays taken after its owner changes it", old_name_is_kept)

    former_names_stay = former_names.all_changes(
      before.former_names,
      ((member_id, name), _, row) => {
        row is not none and member_id == tx.user_id and before.names.get(member_id) == name
      },
    )

    kept_former_names =
      tx.keeps_rule("a former name is one that its owner had, and isn't erased", former_names_stay)
    proved require kept_former_names

    sent_as_self = senders.all_changes(before.senders, (_, _, sender) => {
      sender is none or (is_lead and sender == tx.user_id)
    })

    kept_senders = tx.keeps_rule("a lead invites people in their own name", sent_as_self)
    proved require kept_senders

    own_signature = Signature { name: before.names.get(tx.user_id) else "", at: tx.now }

    parts_stay = parts.all_changes(before.parts, (_, old_part, new_part) => {
      old_part is none or (is_lead and new_part is not none)
    })

    kept_parts_stay = tx.keeps_rule("only a lead changes a part, and none is erased", parts_stay)
    proved require kept_parts_stay

    parts_look_different = parts.all_new_values(
      before.parts,
      part => naming.key(part.name),
      key => not key.is_empty() and parts.count_by(it => it.name, key) == 1,
    )

    tx.guard_rule("a part's new name can be told from the others", parts_look_different)

    // This covers a change that also closes the round, which would keep the new name for good.
    last_round = before.rounds.size()
    names_are_held = parts.all_changes(before.parts, (id, old_part, new_part) => {
      was = old_part else return true
      new_part?.name == was.name
        or not before.is_round_open(last_round)
        or not (after.has_call_through(last_round, id) or after.has_change_to(last_round, id))
    })

    kept_held_names =
      tx.keeps_rule("a part keeps its name while the open round uses it", names_are_held)
    proved require kept_held_names

    leads_run_rounds = rounds.all_changes(before.rounds, (_, _, _) => is_lead)
    kept_leads = tx.keeps_rule("only a lead opens or closes a round", leads_run_rounds)
    proved require kept_leads

    // No round is erased or reopened, so only the last one can be open.
    one_at_a_time = rounds.all_changes(before.rounds, (number, old_round, new_round) => {
      new_round is not none
        and (old_round is not none or number == 1 or before.is_round_closed(number - 1))
    })

    kept_one_at_a_time =
      tx.keeps_rule("a round opens once the last has closed, and isn't erased", one_at_a_time)
    proved require kept_one_at_a_time

    signed_rounds = rounds.all_changes(before.rounds, (_, old_round, new_round) => {
      round = new_round else return true
      (old_round is not none or (round.opening == own_signature and round.opener_id == tx.user_id))
        and (round.closing is none or round.closing?.signature == own_signature)
    })

    kept_signed_rounds = tx.keeps_rule("a lead opens and closes in their own name", signed_rounds)
    proved require kept_signed_rounds

    closed_rounds_stay = rounds.all_old_rows(before.rounds, round => round.closing is none)
      and calls.all_changes(before.calls, ((round, _), _, _) => before.is_round_open(round))
      and changes.all_changes(before.changes, ((round, _), _, _) => before.is_round_open(round))
    kept_closed_rounds = tx.keeps_rule("a closed round never changes", closed_rounds_stay)
    proved require kept_closed_rounds

    only_closed = rounds.all_changes(before.rounds, (_, old_round, new_round) => {
      now = new_round else return true
      was = old_round else return now.closing is none
      now == Round { ..was, closing: now.closing }
    })

    kept_only_closed = tx.keeps_rule("a round starts open, and can only be closed", only_closed)
    proved require kept_only_closed

    // A closed round is shown from this copy for good.
    copies_parts = rounds.all_changes(before.rounds, (_, _, new_round) => {
      closing = new_round?.closing else return true
      is_same_parts(closing.parts, parts.all().values())
    })

    kept_copies_parts = tx.keeps_rule("a close copies the list of parts exactly", copies_parts)
    proved require kept_copies_parts

    copies_names = rounds.all_changes(before.rounds, (_, _, new_round) => {
      round = new_round else return true
      closing = round.closing else return true
      closing.names == signers.names_now(after, round)
    })

    kept_copies_names = tx.keeps_rule("a close copies people's names exactly", copies_names)
    proved require kept_copies_names

    only_own_calls = calls.all_old_rows(before.calls, call => call.owner == tx.user_id)
      and calls.all_new_values(before.calls, call => call.owner, id => id == tx.user_id)
    kept_own_calls = tx.keeps_rule("people record and retract only their own calls", only_own_calls)
    proved require kept_own_calls

    signed_calls = calls.all_changes(before.calls, (_, old_row, new_row) => {
      if old_row is not none { return true }
      added = new_row else return true
      added.read(private_rows.read_as(added.owner))?.signature == own_signature
    })

    kept_signed_calls = tx.keeps_rule("a call is signed by whoever recorded it", signed_calls)
    proved require kept_signed_calls

    only_retracted = calls.all_changes(before.calls, (_, old_row, new_row) => {
      was = old_row else return true
      now = new_row else return false
      reader = private_rows.read_as(was.owner)
      was.read(reader) is some(call) and now.read(reader) == Call { ..call, is_retracted: true }
    })

    kept_calls = tx.keeps_rule("a call can be retracted, but not edited or erased", only_retracted)
    proved require kept_calls

    parts_are_listed = calls.all_changes(before.calls, (_, old_row, new_row) => {
      if old_row is not none { return true }
      added = new_row else return true
      added.read(private_rows.read_as(added.owner)) is some(call)
        and call.parts.all(id => parts.has(id))
    })

    kept_listed = tx.keeps_rule("a call's parts are on the list", parts_are_listed)
    proved require kept_listed

    parts_are_in_use = calls.all_changes(before.calls, (_, old_row, new_row) => {
      if old_row is not none { return true }
      added = new_row else return true
      added.read(private_rows.read_as(added.owner)) is some(call)
        and call.parts.all(id => parts.get(id)?.is_retired != true)
    })

    kept_in_use = tx.keeps_rule("a new call has no retired part", parts_are_in_use)
    proved require kept_in_use

    only_own_changes = changes.all_old_rows(before.changes, change => change.owner == tx.user_id)
      and changes.all_new_values(before.changes, change => change.owner, id => id == tx.user_id)
    kept_own_changes =
      tx.keeps_rule("people record and retract only their own changes", only_own_changes)
    proved require kept_own_changes

    signed_changes = changes.all_changes(before.changes, (_, old_row, new_row) => {
      if old_row is not none { return true }
      added = new_row else return true
      added.read(private_rows.read_as(added.owner))?.signature == own_signature
    })

    kept_signed_changes = tx.keeps_rule("a change is signed by whoever recorded it", signed_changes)
    proved require kept_signed_changes

    changes_stay = changes.all_changes(before.changes, (_, old_row, new_row) => {
      was = old_row else return true
      now = new_row else return false
      reader = private_rows.read_as(was.owner)
      was.read(reader) is some(change)
        and now.read(reader) == Change { ..change, is_retracted: true }
    })

    kept_changes =
      tx.keeps_rule("a change can be retracted, but not edited or erased", changes_stay)
    proved require kept_changes

    changed_part_is_in_use = changes.all_changes(before.changes, (_, old_row, new_row) => {
      if old_row is not none { return true }
      added = new_row else return true
      added.read(private_rows.read_as(added.owner)) is some(change)
        and parts.get(change.part)?.is_retired == false
    })

    kept_changed_part =
      tx.keeps_rule("a new change's part is on the list, and isn't retired", changed_part_is_in_use)
    proved require kept_changed_part

    // This can't be a part of ChangeNote's `where`, since earlier releases saved such notes.
    note_can_be_seen = changes.all_changes(before.changes, (_, old_row, new_row) => {
      if old_row is not none { return true }
      added = new_row else return true
      added.read(private_rows.read_as(added.owner)) is some(change)
        and not naming.is_blank(change.note)
    })

    kept_note = tx.keeps_rule("a new change's note has something to see", note_can_be_seen)
    proved require kept_note

    // Otherwise a signature wouldn't say who it was. Earlier releases let two people share a name.
    people_look_different = names.all_new_values(
      before.names,
      name => naming.key(name),
      key => not key.is_empty() and names.all().values().count(it => naming.key(it) == key) == 1,
    )

    tx.guard_rule("a person's new name can be told from the others", people_look_different)

    nobody_else_had_it = names.all_changes(before.names, (member_id, old_name, new_name) => {
      name = new_name else return true
      (old_name is some(was) and naming.key(was) == naming.key(name))
        or after.former_names_like(name).all(((owner, _)) => owner == member_id)
    })

    tx.guard_rule("nobody takes a name that another person has had", nobody_else_had_it)

    // No change can trip the invariants below.
    if not tx.skips_proof {
      proved require if before.is_valid() { after.is_valid() }

      // Nor can one make a call or a change that counts seem to be about another part.
      proof only_last_round_is_open(before)
      proved require if before.is_valid() and names_are_held { after.shows_calls_as(before) }
      proved require if before.is_valid() and names_are_held { after.shows_changes_as(before) }
    }
  }

  // These also run on all of the saved rows when a new release starts, so `is_valid` is true
  // whichever release saved them.
  fn invariants(before: State, after: State, edit checks: saved_state.Checks) {
    State { parts, rounds, calls, changes, .. } = after

    parts_match = parts.all_changes(before.parts, (id, _, part) => part?.id == id)
    checks.guard_rule("a part is saved under its own id", parts_match)

    // If no number is above the count of rows, then none has been skipped.
    rounds_count_up = rounds.all_changes(before.rounds, (number, _, round) => {
      round?.number == number and 1 <= number <= rounds.size()
    })

    checks.guard_rule("rounds are numbered from 1, with no gap", rounds_count_up)

    earlier_is_closed = rounds.all_changes(before.rounds, (number, _, _) => {
      number <= 1 or after.is_round_closed(number - 1)
    })

    checks.guard_rule("only the last round is open", earlier_is_closed)

    calls_count_up = calls.all_changes(before.calls, ((round, number), _, row) => {
      saved = row else return false
      saved.read(private_rows.read_as(saved.owner))?.number == number
        and (number == 1 or (number > 1 and calls.has((round, number - 1))))
    })

    checks.guard_rule("a round's calls are numbered from 1, with no gap", calls_count_up)

    // A start checks every call, so it looks at each round's parts only once.
    parts_are_known = if before.rounds.size() == 0 {
      after.has_parts_of_every_call()
    } else {
      calls.all_changes(before.calls, ((round, _), _, row) => {
        saved = row else return false
        saved.read(private_rows.read_as(saved.owner)) is some(call)
          and after.has_parts_in_round(round, call)
      })
    }

    checks.guard_rule("a call's round has each of its parts", parts_are_known)

    changes_count_up = changes.all_changes(before.changes, ((round, number), _, row) => {
      saved = row else return false
      saved.read(private_rows.read_as(saved.owner))?.number == number
        and (number == 1 or (number > 1 and changes.has((round, number - 1))))
    })

    checks.guard_rule("a round's changes are numbered from 1, with no gap", changes_count_up)

    changes_have_places = changes.all_changes(before.changes, ((round, _), _, row) => {
      saved = row else return false
      saved.read(private_rows.read_as(saved.owner)) is some(change)
        and (change.after == 0 or calls.has((round, change.after)))
    })

    checks.guard_rule("a change is at its round's start, or after a call", changes_have_places)

    changed_parts_are_known = if before.rounds.size() == 0 {
      after.has_part_of_every_change()
    } else {
      changes.all_changes(before.changes, ((round, _), _, row) => {
        saved = row else return false
        saved.read(private_rows.read_as(saved.owner)) is some(change)
          and after.has_part_in_round(round, change.part)
      })
    }

    checks.guard_rule("a change's round has its part", changed_parts_are_known)

    // The prover only looks inside a guard that the condition names, so this takes two lines.
    spec all_hold = parts_match
      and rounds_count_up
      and earlier_is_closed
      and calls_count_up
      and parts_are_known
      and changes_count_up
      and changes_have_places
      and changed_parts_are_known
    proved require if before.is_valid() and checks.have_passed() { all_hold }
    proved require if before.is_valid() and checks.have_passed() and all_hold { after.is_valid() }
  }
}

// Each former name that looks like `name`, after its owner's id.
pub fn State.former_names_like(self, name: Str) -> List<(Text, Text)> {
  claim every key: (Text, Text) {
    result.has(key)
      == (@former_names.row(key) is not none and naming.key(key.1) == naming.key(name))
  }

  @former_names.all_with_key(it => it.name, naming.key(name)).keys()
}

fn State.has_parts_in_round(self, number: Int, call: Call) -> Bool {
  claim result == (@rounds.row(number) is some(round) and @has_parts_of(round, call))

  round = @rounds.get(number) else return false
  closing = round.closing else return call.parts.all(id => @parts.has(id))
  call.parts.all(id => closing.parts.any(part => part.id == id))
}

fn State.has_parts_of_every_call(self) -> Bool {
  claim result == @has_parts_of_calls()

  var known_for: Int? = none, known = Set<Text>()
  rows = @calls.all().to_list()
  for i, ((round_number, _), saved) in rows {
    invariant if known_for is some(last) {
      @rounds.row(last) is some(round)
        and every id: Text { known.has(id) == @round_has_part(round, id) }
    }

    invariant every (key, row) in rows[..i] {
      @rounds.row(key.0) is some(round) and @has_parts_of(round, entry_in(row))
    }

    if known_for != round_number {
      round = @rounds.get(round_number) else return false
      (known_for, known) = (round_number, @part_ids(round))
    }

    call = saved.read(private_rows.read_as(saved.owner)) else return false
    if not call.parts.all(id => known.has(id)) { return false }
  }

  true
}

fn State.has_part_in_round(self, number: Int, id: Text) -> Bool {
  claim result == (@rounds.row(number) is some(round) and @round_has_part(round, id))

  round = @rounds.get(number) else return false
  closing = round.closing else return @parts.has(id)
  closing.parts.any(part => part.id == id)
}

fn State.has_part_of_every_change(self) -> Bool {
  claim result == @has_parts_of_changes()

  var known_for: Int? = none, known = Set<Text>()
  rows = @changes.all().to_list()
  for i, ((round_number, _), saved) in rows {
    invariant if known_for is some(last) {
      @rounds.row(last) is some(round)
        and every id: Text { known.has(id) == @round_has_part(round, id) }
    }

    invariant every (key, row) in rows[..i] {
      @rounds.row(key.0) is some(round) and @round_has_part(round, entry_in(row).part)
    }

    if known_for != round_number {
      round = @rounds.get(round_number) else return false
      (known_for, known) = (round_number, @part_ids(round))
    }

    change = saved.read(private_rows.read_as(saved.owner)) else return false
    if not known.has(change.part) { return false }
  }

  true
}

fn State.part_ids(self, round: Round) -> Set<Text> {
  claim every id: Text { result.has(id) == @round_has_part(round, id) }

  closing = round.closing else return Set.of(@parts.all().keys())
  Set.of(closing.parts.map(part => part.id))
}

fn State.has_call_through(self, round: Int, part_id: Text) -> Bool {
  claim result == @is_tried(round, part_id)

  rows = @calls.all().under(round).to_list()
  prove every (key, row) in rows { key.0 == round and identical(@calls.row(key), some(row)) }
  rows.any(((_, saved)) => {
    saved.read(private_rows.read_as(saved.owner)) is some(call)
      and not call.is_retracted
      and call.parts.has(part_id)
  })
}

fn State.has_change_to(self, round: Int, part_id: Text) -> Bool {
  claim result == @is_changed(round, part_id)

  rows = @changes.all().under(round).to_list()
  rows.any(((_, saved)) => {
    saved.read(private_rows.read_as(saved.owner)) is some(change)
      and not change.is_retracted
      and change.part == part_id
  })
}

fn State.is_round_open(self, number: Int) -> Bool {
  @rounds.get(number) is some(round) and round.closing is none
}

fn State.is_round_closed(self, number: Int) -> Bool {
  @rounds.get(number) is some(round) and round.closing is not none
}

// `listed` has no repeats, so this is only true if `copied` has each of them once, in any order.
fn is_same_parts(copied: [Part], listed: [Part]) -> Bool {
  claim result == (copied.size == listed.size and every part in listed { copied.has(part) })

  in_copy = Set.of(copied)
  copied.size == listed.size and listed.all(part => in_copy.has(part))
}
