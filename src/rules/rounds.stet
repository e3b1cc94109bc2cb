// The rules on opening and closing rounds.
part of state

fn round_rules(before: State, after: State, edit tx: saved_state.Tx) {
  State { parts, rounds, calls, changes, .. } = after
  is_lead = is_by_lead(tx)
  own_signature = writers_signature(before, tx)

  leads_run_rounds = rounds.all_changes(before.rounds, (_, _, _) => is_lead)
  kept_leads = tx.keeps_rule("only a lead opens or closes a round", leads_run_rounds)
  proved require kept_leads

  // No round is erased or reopened, so only the last one can be open.
  one_at_a_time = rounds.all_changes(before.rounds, (number, old_round, new_round) => {
    new_round is not none
      and (old_round is not none or number == 1 or before.is_round_closed(number - 1))
  })

  kept_one_at_a_time =
    tx.keeps_rule("a round opens once the last has closed, and isn't erased", one_at_a_time)
  proved require kept_one_at_a_time

  signed_rounds = rounds.all_changes(before.rounds, (_, old_round, new_round) => {
    round = new_round else return true
    (old_round is not none or (round.opening == own_signature and round.opener_id == tx.user_id))
      and (round.closing is none or round.closing?.signature == own_signature)
  })

  kept_signed_rounds = tx.keeps_rule("a lead opens and closes in their own name", signed_rounds)
  proved require kept_signed_rounds

  closed_rounds_stay = rounds.all_old_rows(before.rounds, round => round.closing is none)
    and calls.all_changes(before.calls, ((round, _), _, _) => before.is_round_open(round))
    and changes.all_changes(before.changes, ((round, _), _, _) => before.is_round_open(round))
  kept_closed_rounds = tx.keeps_rule("a closed round never changes", closed_rounds_stay)
  proved require kept_closed_rounds

  only_closed = rounds.all_changes(before.rounds, (_, old_round, new_round) => {
    now = new_round else return true
    was = old_round else return now.closing is none
    now == Round { ..was, closing: now.closing }
  })

  kept_only_closed = tx.keeps_rule("a round starts open, and can only be closed", only_closed)
  proved require kept_only_closed

  // A closed round is shown from this copy for good.
  copies_parts = rounds.all_changes(before.rounds, (_, _, new_round) => {
    closing = new_round?.closing else return true
    is_same_parts(closing.parts, parts.all().values())
  })

  kept_copies_parts = tx.keeps_rule("a close copies the list of parts exactly", copies_parts)
  proved require kept_copies_parts

  copies_names = rounds.all_changes(before.rounds, (_, _, new_round) => {
    round = new_round else return true
    closing = round.closing else return true
    closing.names == signers.names_now(after, round)
  })

  kept_copies_names = tx.keeps_rule("a close copies people's names exactly", copies_names)
  proved require kept_copies_names
}

fn round_invariants(before: State, after: State, edit checks: saved_state.Checks) -> Bool {
  State { rounds, .. } = after

  // If no number is above the count of rows, then none has been skipped.
  rounds_count_up = rounds.all_changes(before.rounds, (number, _, round) => {
    round?.number == number and 1 <= number <= rounds.size()
  })

  checks.guard_rule("rounds are numbered from 1, with no gap", rounds_count_up)

  earlier_is_closed = rounds.all_changes(before.rounds, (number, _, _) => {
    number <= 1 or after.is_round_closed(number - 1)
  })

  checks.guard_rule("only the last round is open", earlier_is_closed)
  rounds_count_up and earlier_is_closed
}

fn State.is_round_open(self, number: Int) -> Bool {
  @rounds.get(number) is some(round) and round.closing is none
}

fn State.is_round_closed(self, number: Int) -> Bool {
  @rounds.get(number) is some(round) and round.closing is not none
}

// `listed` has no repeats, so this is only true if `copied` has each of them once, in any order.
fn is_same_parts(copied: [Part], listed: [Part]) -> Bool {
  claim result == (copied.size == listed.size and every part in listed { copied.has(part) })

  in_copy = Set.of(copied)
  copied.size == listed.size and listed.all(part => in_copy.has(part))
}
