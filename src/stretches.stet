// How a part's changes cut its round into stretches. The claims use brief.stet's terms.
import ./brief
import ./records { Change }

// A part, from one change to the next. `since` is the place of the change that began it, so the
// first has none, and changes at the same place make one cut.
pub data Stretch { part: Text, since: Int? }

// Which of its part's stretches this is, for the page to put into words. `between` has the first
// and last call numbers that fall in it.
pub type Period =
  | whole_round
  | before_the_change
  | after_the_change
  | before_first_change
  | between(Int, Int)
  | after_last_change

// By part id, the places of its changes that count, in order and with no repeats.
pub type Cuts = Map<Text, List<Int>>

pub spec fn are_cuts_of(changes: [Change], cuts: Cuts) -> Bool {
  every id: Text { are_places_of(changes, id, places_of(cuts, id)) }
}

spec fn are_places_of(changes: [Change], id: Text, places: [Int]) -> Bool {
  (every place: Int { places.has(place) == brief.is_cut(changes, id, place) })
    and every i in 0..places.size {
      every j in 0..i { places[j] < places[i] }
    }
}

pub fn cuts_of(changes: [Change]) -> Cuts {
  claim are_cuts_of(changes, result)

  var cuts = Cuts()
  for change in changes.filter(it => not it.is_retracted).sorted_by(it => it.after) {
    edit places = cuts.get_or_insert(change.part, [])
    if places.last() != change.after { places.push(change.after) }
  }

  cuts
}

fn places_of(cuts: Cuts, id: Str) -> [Int] {
  from cuts

  if cuts.get(id) is some(places) { places[..] } else { [] }
}

// The stretch that a call with this number uses, if it goes through that part.
pub fn stretch_at(cuts: Cuts, id: Text, number: Int) -> Stretch {
  places = places_of(cuts, id)
  passed = places.partition_point(place => place < number)
  Stretch { part: id, since: places[..passed].last() }
}

// Each of the part's stretches, from the first to the latest.
pub fn stretches_of(cuts: Cuts, id: Text) -> List<(Stretch, Period)> {
  places = places_of(cuts, id)
  List.filled_by(places.size + 1, passed => {
    (Stretch { part: id, since: places[..passed].last() }, period_after(places, passed))
  })
}

// The period that follows the first `passed` of a part's cuts.
fn period_after(places: [Int], passed: Int) -> Period {
  match (places.size, passed) {
    (0, _) => :whole_round
    (1, 0) => :before_the_change
    (1, _) => :after_the_change
    (_, 0) => :before_first_change
    else => if passed == places.size {
      :after_last_change
    } else {
      :between(places[passed - 1] + 1, places[passed])
    }
  }
}

pub fn Period.is_latest(self) -> Bool {
  self is :whole_round | :after_the_change | :after_last_change
}
