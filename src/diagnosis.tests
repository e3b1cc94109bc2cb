import ./records { PartIds, PartName, Signature }

// Each part is a letter. A call is written as its parts, after + if it was good and - if it was
// bad, and a change as its part after !. Either has a ~ in front if it has been retracted.
pub fn diagnosis_of(letters: Str, written: [Str]) -> Diagnosis {
  var calls = List<Call>(), changes = List<Change>()
  for text in written {
    call = parse_call(calls.size + 1, text)
    if text.has('!') {
      changes.push(Change {
        number: changes.size + 1,
        part: call.parts[0],
        after: calls.size,
        note: "Restarted",
        signature: call.signature,
        is_retracted: call.is_retracted,
      })
    } else {
      calls.push(call)
    }
  }

  diagnose(letters.bytes.map(letter => part_named("{Char(letter)}")), calls, changes)
}

fn part_named(id: Text) -> Part {
  Part { id, name: PartName.of(copy id) else panic("no name"), kind: :other }
}

fn parse_call(number: Int, text: Str) -> Call {
  ids = text.bytes.filter(byte => byte is 'a'..='z').map(letter => "{Char(letter)}")
  Call {
    number,
    outcome: if text.has('+') { :good } else { :bad },
    parts: PartIds.of(ids) else panic("no parts"),
    note: "",
    signature: Signature { name: "Ann", at: Moment.epoch() },
    is_retracted: text.has('~'),
  }
}

fn standings(letters: Str, written: [Str]) -> Text {
  diagnosis_of(letters, written).findings.map(it => Text(it.standing.name)).join(" ")
}

fn ranked(letters: Str, written: [Str]) -> Text {
  ranking(diagnosis_of(letters, written).findings)
    .map(it => "{it.part.id}{it.bad_calls.size}")
    .join(" ")
}

test "with no calls, every part is untried" {
  expect standings("ab", []) == "untried untried"
  expect ranked("ab", []) == ""
}

test "a good call clears its parts, whether it came before a bad one or after" {
  expect standings("abcd", ["+ab", "-abc"]) == "cleared cleared cause untried"
  expect standings("abcd", ["-abc", "+ab"]) == "cleared cleared cause untried"
}

test "a part that every bad call shares isn't named while each has another suspect" {
  expect standings("abc", ["-ab", "-ac"]) == "suspect suspect suspect"
  expect ranked("cba", ["-ab", "-ac"]) == "a2 c1 b1"
}

test "naming a cause doesn't clear the parts beside it, and there may be two causes" {
  expect standings("abc", ["-a", "-ab", "-c"]) == "cause suspect cause"
}

test "a cause ranks below a suspect that's in more bad calls, and above one that ties" {
  expect ranked("abcd", ["-ab", "-ac", "-d"]) == "a2 d1 b1 c1"
}

test "a bad call whose parts are all cleared is unexplained, and blames nothing" {
  expect diagnosis_of("ab", ["+a", "+b", "-ab"]).readings[2] is :unexplained
  expect ranked("ab", ["+a", "+b", "-ab"]) == ""
}

test "a part that's at both ends of a call counts once" {
  expect standings("ab", ["+b", "-aab"]) == "cause cleared"
  expect ranked("ab", ["+b", "-aab"]) == "a1"
}

type Letter = a | b | c | d
data DrawnCall { first: Letter, others: List<Letter>, is_good: Bool, is_retracted: Bool }

fn DrawnCall.written(self) -> Text {
  marks = "{if @is_retracted { "~" } else { "" }}{if @is_good { "+" } else { "-" }}"
  "{marks}{@first.name}{@others.map(letter => Text(letter.name)).join("")}"
}

test "neither the calls' order nor a retracted call changes the answer" (drawn: List<DrawnCall>) {
  all = drawn.map(call => call.written())
  kept = drawn.filter(call => not call.is_retracted).map(call => call.written()).reversed()
  expect standings("abcd", all) == standings("abcd", kept)
  expect ranked("abcd", all) == ranked("abcd", kept)
}

test "a part's evidence is the calls that count, and a bad call could be any uncleared part" {
  diagnosed = diagnosis_of("abc", ["+a", "-abc", "~+ab", "~-a", "+a", "-ab"])
  expect diagnosed.findings.map(it => it.good_calls) == [[1, 5], [], []]
  expect diagnosed.findings.map(it => it.bad_calls) == [[2, 6], [2, 6], [2]]
  expect diagnosed.readings
    == [:good, :narrows(["b", "c"]), :retracted, :retracted, :good, :names("b")]
}

// ## Changes

test "a good call doesn't clear a part across a change to it, in either direction" {
  expect standings("ab", ["+b", "-ab", "!a", "+ab"]) == "cause cleared cleared"
  expect standings("ab", ["+ab", "!a", "-ab"]) == "cleared cause cleared"
  expect standings("ab", ["+ab", "~!a", "-ab"]) == "cleared cleared"
}

test "each stretch is ranked on its own, and those that tie keep the order of their parts" {
  expect ranked("ab", ["-ab", "-b", "!b", "-ab"]) == "b2 a2 b1"
  expect ranked("ab", ["-ab", "!b"]) == "a1 b1"
}

fn periods(written: [Str]) -> List<Period> {
  diagnosis_of("a", written).findings.map(it => it.period)
}

test "changes at one place make one cut, and each stretch says which it is" {
  expect periods(["-a", "~!a"]) == [:whole_round]
  expect periods(["-a", "!a", "!a"]) == [:before_the_change, :after_the_change]
  expect periods(["!a", "-a", "-a", "!a", "-a", "!a"])
    == [:before_first_change, :between(1, 2), :between(3, 3), :after_last_change]
}
