// The things that the team keeps a record of. A form shows the message that follows each `where`.
import unicode

// ## Parts

pub table Kind | label: Str       | plural: Str {
  office       | "Office network" | "Office networks"
  client       | "Client"         | "Clients"
  relay        | "Relay"          | "Relays"
  other        | "Other part"     | "Other parts"
}

pub type PartName = Text
  where not unicode.trim(it).is_empty() and it.char_count() <= 60,
    "Enter a name of up to 60 characters."

// Something that a call can go through. It's retired instead of removed, since calls refer to it.
pub data Part { key id: Text, name: PartName, kind: Kind, is_retired: Bool = false }
