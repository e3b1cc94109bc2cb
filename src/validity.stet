// How the saved rows agree with one another. It's proved of a new server, of every write, and of
// any rows that a release starts on. The claims about what's sent to the page rest on it.
//
// Calls and changes each have their own definitions and lemmas here, though they look alike. They
// go by the saved fields, and not by Entry's methods, so that a slip in one of those can't also
// change what's proved.
part of state

pub spec fn State.is_valid(self) -> Bool {
  @has_valid_parts()
    and @has_valid_rounds()
    and @has_numbered_calls()
    and @has_parts_of_calls()
    and @has_numbered_changes()
    and @has_places_of_changes()
    and @has_parts_of_changes()
}

pub spec fn State.has_valid_parts(self) -> Bool {
  every id: Text {
    if @parts.row(id) is some(part) { part.id == id }
  }
}

pub spec fn State.has_valid_rounds(self) -> Bool {
  every number: Int {
    if @rounds.row(number) is some(round) {
      round.number == number
        and 1 <= number <= @rounds.count_in(:all)
        and (number == 1 or @rounds.row(number - 1)?.closing is not none)
    }
  }
}

pub spec fn State.has_numbered_calls(self) -> Bool {
  every key: (Int, Int) {
    if @calls.row(key) is some(row) {
      entry_in(row).number == key.1
        and (key.1 == 1 or (key.1 > 1 and @calls.row((key.0, key.1 - 1)) is not none))
    }
  }
}

pub spec fn State.has_parts_of_calls(self) -> Bool {
  every key: (Int, Int) {
    if @calls.row(key) is some(row) {
      @rounds.row(key.0) is some(round) and @has_parts_of(round, entry_in(row))
    }
  }
}

pub spec fn State.has_numbered_changes(self) -> Bool {
  every key: (Int, Int) {
    if @changes.row(key) is some(row) {
      entry_in(row).number == key.1
        and (key.1 == 1 or (key.1 > 1 and @changes.row((key.0, key.1 - 1)) is not none))
    }
  }
}

pub spec fn State.has_places_of_changes(self) -> Bool {
  every key: (Int, Int) {
    if @changes.row(key) is some(row) {
      entry_in(row).after == 0 or @calls.row((key.0, entry_in(row).after)) is not none
    }
  }
}

pub spec fn State.has_parts_of_changes(self) -> Bool {
  every key: (Int, Int) {
    if @changes.row(key) is some(row) {
      @rounds.row(key.0) is some(round) and @round_has_part(round, entry_in(row).part)
    }
  }
}

spec fn State.has_parts_of(self, round: Round, call: Call) -> Bool {
  every id in call.parts { @round_has_part(round, id) }
}

spec fn State.round_has_part(self, round: Round, id: Text) -> Bool {
  match round.closing {
    none => @parts.row(id) is not none
    some(closing) => any part in closing.parts { part.id == id }
  }
}

pub spec fn entry_in<T: Entry>(row: Private<T>) -> T {
  row.read(private_rows.read_as(row.owner)) else never
}

pub proof fn new_state_is_valid() { claim State {}.is_valid() }

// Every round but the last is closed, so two are never open at once.
pub proof fn earlier_rounds_are_closed(db: State, earlier: Int, later: Int) {
  require db.is_valid() and 1 <= earlier < later and db.rounds.row(later) is not none

  claim db.rounds.row(earlier)?.closing is not none

  if earlier + 1 < later { earlier_rounds_are_closed(db, earlier, later - 1) }
}

proof fn only_last_round_is_open(db: State) {
  claim every number: Int {
    if db.is_valid() and db.rounds.row(number) is some(round) and round.closing is none {
      number == db.rounds.size()
    }
  }

  last_round_is_the_count(db)
  prove every number: Int {
    if db.is_valid() and 1 <= number < db.rounds.size() {
      db.rounds.row(number)?.closing is not none
    }
  } by {
    if db.is_valid() and 1 <= number < db.rounds.size() {
      earlier_rounds_are_closed(db, number, db.rounds.size())
    }
  }
}

// A round's calls or changes, in the order of their numbers.
pub spec fn entries_of<T: Entry>(saved: Entries<T>, round: Int) -> [T] {
  saved.entries().filter(entry => entry.0.0 == round).map(entry => entry_in(entry.1))
}

pub spec fn State.calls_of(self, round: Int) -> [Call] { entries_of(@calls, round) }

pub spec fn State.changes_of(self, round: Int) -> [Change] { entries_of(@changes, round) }

// Whether a call that counts in that round uses the part.
pub spec fn State.is_tried(self, round: Int, part_id: Text) -> Bool {
  any key: (Int, Int) {
    key.0 == round and @calls.row(key) is some(row) and counts_through(entry_in(row), part_id)
  }
}

spec fn counts_through(call: Call, part_id: Text) -> Bool {
  not call.is_retracted and call.parts.has(part_id)
}

// Whether a change that counts in that round is to the part.
pub spec fn State.is_changed(self, round: Int, part_id: Text) -> Bool {
  any key: (Int, Int) {
    key.0 == round
      and @changes.row(key) is some(row)
      and not entry_in(row).is_retracted
      and entry_in(row).part == part_id
  }
}

pub spec fn State.is_name_held(self, part_id: Text) -> Bool {
  @rounds.row(@rounds.size()) is some(last)
    and last.closing is none
    and (@is_tried(@rounds.size(), part_id) or @is_changed(@rounds.size(), part_id))
}

// Each call that still counts has its parts by the names that they had before.
pub spec fn State.shows_calls_as(self, before: State) -> Bool {
  every key: (Int, Int) {
    if @calls.row(key) is some(row)
        and not entry_in(row).is_retracted
        and before.rounds.row(key.0) is some(round)
        and round.closing is none {
      every id in entry_in(row).parts {
        if before.parts.row(id) is some(was) { @parts.row(id)?.name == was.name }
      }
    }
  }
}

// The same goes for each change that still counts.
pub spec fn State.shows_changes_as(self, before: State) -> Bool {
  every key: (Int, Int) {
    if @changes.row(key) is some(row)
        and not entry_in(row).is_retracted
        and before.rounds.row(key.0) is some(round)
        and round.closing is none
        and before.parts.row(entry_in(row).part) is some(was) {
      @parts.row(entry_in(row).part)?.name == was.name
    }
  }
}

// The parts that a round is shown with.
pub spec fn State.parts_of(self, round: Round) -> [Part] {
  if round.closing is some(closing) {
    closing.parts
  } else {
    @parts.entries().map(entry => entry.1)
  }
}

pub proof fn tried_parts_are_in_calls(db: State, round: Int, part_id: Text) {
  claim db.is_tried(round, part_id)
    == any call in db.calls_of(round) { not call.is_retracted and call.parts.has(part_id) }

  in_round = db.calls.entries().filter(entry => entry.0.0 == round)
  prove every (key, row) in in_round { key.0 == round and identical(db.calls.row(key), some(row)) }
  prove every key: (Int, Int) {
    if key.0 == round and db.calls.row(key) is not none {
      any entry in in_round { entry.0 == key }
    }
  }
}

pub proof fn changed_parts_are_in_changes(db: State, round: Int, part_id: Text) {
  claim db.is_changed(round, part_id)
    == any change in db.changes_of(round) { not change.is_retracted and change.part == part_id }

  in_round = db.changes.entries().filter(entry => entry.0.0 == round)
  prove every (key, row) in in_round {
    key.0 == round and identical(db.changes.row(key), some(row))
  }

  prove every key: (Int, Int) {
    if key.0 == round and db.changes.row(key) is not none {
      any entry in in_round { entry.0 == key }
    }
  }
}

pub proof fn last_round_is_the_count(db: State) {
  spec count = db.rounds.size()
  claim if db.is_valid() and count > 0 { db.rounds.row(count) is not none }

  if db.is_valid() and count > 0 and db.rounds.row(count) is none {
    pigeonhole_in_range(db.rounds.entries(), entry => entry.0, 1, count)
  }
}

pub proof fn rounds_count_from_one(db: State) {
  claim if db.is_valid() {
    every i, entry in db.rounds.entries() { entry.0 == i + 1 }
  }

  if db.is_valid() {
    numbers = db.rounds.entries().map(entry => entry.0)
    counts_from_one(numbers, numbers.size)
  }
}

pub proof fn calls_fit_their_round(db: State, number: Int, round: Round) {
  require db.is_valid() and db.rounds.row(number) == round

  spec calls = db.calls_of(number)
  claim every i, call in calls { call.number == i + 1 }
  claim every call in calls {
    every id in call.parts {
      any part in db.parts_of(round) { part.id == id }
    }
  }

  prove every call in calls { db.has_parts_of(round, call) }

  in_round = db.calls.entries().filter(entry => entry.0.0 == number)
  prove every entry in in_round {
    entry.0.1 == 1 or (entry.0.1 > 1 and any other in in_round { other.0.1 == entry.0.1 - 1 })
  }

  counts_from_one(in_round.map(entry => entry.0.1), in_round.size)
}

// So a round's next call uses each part's latest stretch.
pub proof fn changes_come_before_the_next_call(db: State, number: Int, round: Round) {
  require db.is_valid() and db.rounds.row(number) == round

  claim every change in db.changes_of(number) { 0 <= change.after <= db.calls_of(number).size }

  calls_fit_their_round(db, number, round)
  in_round = db.calls.entries().filter(entry => entry.0.0 == number)
  prove every key: (Int, Int) {
    if key.0 == number and db.calls.row(key) is not none {
      any entry in in_round { entry.0 == key }
    }
  }

  prove every key: (Int, Int) {
    if key.0 == number and db.calls.row(key) is not none { 1 <= key.1 <= in_round.size }
  }

  prove every entry in db.changes.entries() { identical(db.changes.row(entry.0), some(entry.1)) }
}

proof fn counts_from_one(numbers: [Int], count: Int) {
  require 0 <= count <= numbers.size
  require every i in 0..numbers.size {
    every j in 0..i { numbers[j] < numbers[i] }
  }

  require every number in numbers { number == 1 or (number > 1 and numbers.has(number - 1)) }

  claim every i in 0..count { numbers[i] == i + 1 }

  if count > 0 { counts_from_one(numbers, count - 1) }
}
