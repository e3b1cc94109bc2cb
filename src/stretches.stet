// How a part's changes cut its round into stretches. The claims use brief.stet's terms.
import ./brief
import ./records { Change }

// A part, from one change to the next. `since` is the place of the change that began it, so the
// first has none, and changes at the same place make one cut.
pub data Stretch { part: Text, since: Int? }

// Which of its part's stretches this is, for the page to put into words. `between` has the first
// and last call numbers that fall in it.
pub type Period =
  | whole_round
  | before_the_change
  | after_the_change
  | before_first_change
  | between(Int, Int)
  | after_last_change

// By part id, the places of its changes that count, in order and with no repeats.
pub type Cuts { places: Places, pub readonly changes: ProofOnly<List<Change>> }
  claim every id: Text { are_places_of(@changes, id, places_of(@places, id)) }

type Places = Map<Text, List<Int>>

spec fn are_places_of(changes: [Change], id: Text, places: [Int]) -> Bool {
  (every place: Int { places.has(place) == brief.is_cut(changes, id, place) })
    and every i in 0..places.size {
      every j in 0..i { places[j] < places[i] }
    }
}

pub fn cuts_of(changes: [Change]) -> Cuts {
  claim identical(result.changes, changes)

  in_order = changes.filter(it => not it.is_retracted).sorted_by(it => it.after)
  var by_part = Places()
  for done, change in in_order {
    invariant every id: Text { are_places_of(in_order[..done], id, places_of(by_part, id)) }

    if places_of(by_part, change.part).last() != change.after {
      by_part.get_or_insert(change.part, []).push(change.after)
    }
  }

  Cuts { places: by_part, changes: proof_only(changes) }
}

fn places_of(by_part: Places, id: Str) -> [Int] {
  from by_part

  if by_part.get(id) is some(places) { places[..] } else { [] }
}

// The stretch that a call with this number uses, if it goes through that part.
pub fn stretch_at(cuts: Cuts, id: Text, number: Int) -> Stretch {
  claim result == brief.stretch_at(cuts.changes, id, number)

  places = places_of(cuts.places, id)
  passed = places.partition_point(place => place < number)
  Stretch { part: id, since: places[..passed].last() }
}

// Each of the part's stretches, from the first to the latest.
pub fn stretches_of(cuts: Cuts, id: Text) -> List<(Stretch, Period)> {
  claim result.size > 0
  claim every i, (stretch, period) in result {
    stretch.part == id
      and brief.is_stretch(cuts.changes, stretch)
      and period.is_latest() == (i == result.size - 1)
      and period.is_latest() == (stretch == brief.latest_stretch(cuts.changes, id))
  }

  claim every since: Int? {
    if brief.is_stretch(cuts.changes, Stretch { part: id, since }) {
      any it in result { it.0.since == since }
    }
  }

  places = places_of(cuts.places, id)
  List.filled_by(places.size + 1, passed => {
    (Stretch { part: id, since: places[..passed].last() }, period_after(places, passed))
  })
}

// The period that follows the first `passed` of a part's cuts.
fn period_after(places: [Int], passed: Int) -> Period {
  match (places.size, passed) {
    (0, _) => :whole_round
    (1, 0) => :before_the_change
    (1, _) => :after_the_change
    (_, 0) => :before_first_change
    else => if passed == places.size {
      :after_last_change
    } else {
      :between(places[passed - 1] + 1, places[passed])
    }
  }
}

pub fn Period.is_latest(self) -> Bool {
  self is :whole_round | :after_the_change | :after_last_change
}
