// What calls and changes have in common. Each is an *entry* in its round, which an engineer records
// and signs, and which only they can retract.
import server/private_rows { Private }
import server/store
import ./records { Call, Change, Signature }

pub trait Entry: store.Row + Copy + Owned + Equal {
  number(self) -> Int
  signature(self) -> Signature
  retracted(self) -> Self
  counts_for(self, part_id: Text) -> Bool          // Whether it has that part, and isn't retracted.
  all_parts(self, test: fn(Text) -> Bool) -> Bool  // It passes each part's id.
}

pub Call is Entry {
  fn number(self) -> Int { @number }
  fn signature(self) -> Signature { @signature }
  fn retracted(self) -> Call { Call { ..self, is_retracted: true } }
  fn counts_for(self, part_id: Text) -> Bool { not @is_retracted and @parts.has(part_id) }
  fn all_parts(self, test: fn(Text) -> Bool) -> Bool { @parts.all(id => test(id)) }
}

pub Change is Entry {
  fn number(self) -> Int { @number }
  fn signature(self) -> Signature { @signature }
  fn retracted(self) -> Change { Change { ..self, is_retracted: true } }
  fn counts_for(self, part_id: Text) -> Bool { not @is_retracted and @part == part_id }
  fn all_parts(self, test: fn(Text) -> Bool) -> Bool { test(@part) }
}

// The table of calls or of changes.
pub type Entries<T: Entry> = store.Table<(Int, Int), Private<T>>

pub fn next_number<T: Entry>(saved: Entries<T>, round: Int) -> Int {
  claim result == 1 or saved.row((round, result - 1)) is not none

  last = saved.all().under(round).reversed().limit(1).keys()
  if last.first() is some((_, number)) { number + 1 } else { 1 }
}
