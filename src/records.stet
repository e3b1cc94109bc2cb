// The things that the team keeps a record of. A form shows the message that follows each `where`.
import unicode

// ## Parts

// A call is expected to have a part of each usual kind, though it doesn't have to.
pub table Kind | label: Str       | plural: Str       | is_usual: Bool {
  office       | "Office network" | "Office networks" | true
  client       | "Client"         | "Clients"         | true
  relay        | "Relay"          | "Relays"          | true
  other        | "Other part"     | "Other parts"     | false
}

pub type PartName = Text
  where not unicode.trim(it).is_empty() and it.char_count() <= 60,
    "Enter a name of up to 60 characters."

// Something that a call can go through. It's retired instead of removed, since calls refer to it.
pub data Part { key id: Text, name: PartName, kind: Kind, is_retired: Bool = false }

// ## Rounds

pub type Title = Text
  where not unicode.trim(it).is_empty() and it.char_count() <= 80,
    "Enter a title of up to 80 characters."

pub type Note = Text where it.char_count() <= 1_000, "Keep this to 1,000 characters."

// Who did something, by the name that they had then, and when.
pub data Signature { name: Text, at: Moment }

// What a round calls whoever opened it, and everyone by their user id.
pub data Names { opener: Text, by_id: Map<Text, Text> }

// `parts` and `names` are as they were at the close, which later edits mustn't reach. A close has
// no `names` if it was saved before people could change theirs.
pub data Closing { signature: Signature, conclusion: Note, parts: List<Part>, names: Names? = none }

pub data Round {
  number: Int,
  title: Title,
  opening: Signature,
  closing: Closing? = none,
  opener_id: Text? = none,  // Earlier releases didn't save this.
}

pub fn Round.is_open(self) -> Bool { @closing is none }

// ## Calls

pub type Outcome = good | bad

pub type PartIds = List<Text> where not it.is_empty(), "Pick the parts that the call used."

pub data Call {
  number: Int,
  outcome: Outcome,
  parts: PartIds,
  note: Note,
  signature: Signature,
  is_retracted: Bool = false,
}

// ## Changes

pub type ChangeNote = Text
  where not unicode.trim(it).is_empty() and it.char_count() <= 1_000,
    "Say what was done, in up to 1,000 characters."

// A repair or other change to a part. Its place, `after`, is the number of the call that it came
// after, or 0 for the round's start. Its own number only tells it from the round's other changes.
pub data Change {
  number: Int,
  part: Text,
  after: Int,
  note: ChangeNote,
  signature: Signature,
  is_retracted: Bool = false,
}
