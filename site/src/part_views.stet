// How a part is drawn, wherever it appears.
import icons { Icon }
import ../../src/board { BoardStretch }
import ../../src/diagnosis { Standing }
import ../../src/records { Kind }
import ../../src/stretches { Period }

pub view KindIcon(kind: Kind) {
  match kind {
    :office => <Icon name={icons.building}/>
    :client => <Icon name={icons.app_window}/>
    :relay => <Icon name={icons.server}/>
    :other => <Icon name={icons.plug}/>
  }
}

// What follows a part's name, to say which of its stretches is meant.
fn period_words(period: Period) -> Text {
  match period {
    :whole_round => ""
    :before_the_change => " before the change"
    :after_the_change => " after the change"
    :before_first_change => " before the first change"
    :between(first, last) if first == last => " between changes, at call {first}"
    :between(first, last) => " between changes, at calls {first} to {last}"
    :after_last_change => " after the last change"
  }
}

// As in "East before the change".
pub fn stretch_name(name: Str, period: Period) -> Text { "{name}{period_words(period)}" }

pub fn full_name(part: BoardStretch) -> Text { stretch_name(part.name, part.period) }

view StretchName(name: Str, period: Period) {
  <span>
    {name}
    if period is not :whole_round { <span class="period">{period_words(period)}</span> }
  </span>
}

pub view PartName(name: Str, kind: Kind, period: Period = :whole_round) {
  <span class="part"><KindIcon kind={kind}/><StretchName name={name} period={period}/></span>
}

pub table standing_label(standing: Standing) -> Str {
  :cause   => "Cause"
  :suspect => "Suspect"
  :untried => "Untried"
  :cleared => "Cleared"
}

pub view StandingBadge(standing: Standing) {
  <span class="badge standing is-{standing.name}">{standing_label(standing)}</span>
}

// A part's name, in the color of its standing.
pub view PartChip(name: Str, kind: Kind, period: Period, standing: Standing) {
  <span class="part-chip is-{standing.name}" data-tip="{kind.label}, {standing.name}">
    <KindIcon kind={kind}/><StretchName name={name} period={period}/>
  </span>
}
