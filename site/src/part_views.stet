// How a part is drawn, wherever it appears.
import icons { Icon }
import ../../src/diagnosis { Standing }
import ../../src/records { Kind }

pub view KindIcon(kind: Kind) {
  match kind {
    :office => <Icon name={icons.building}/>
    :client => <Icon name={icons.app_window}/>
    :relay => <Icon name={icons.server}/>
    :other => <Icon name={icons.plug}/>
  }
}

pub view PartName(name: Str, kind: Kind) { <span class="part"><KindIcon kind={kind}/>{name}</span> }

pub table standing_label(standing: Standing) -> Str {
  :cause   => "Cause"
  :suspect => "Suspect"
  :untried => "Untried"
  :cleared => "Cleared"
}

pub view StandingBadge(standing: Standing) {
  <span class="badge standing is-{standing.name}">{standing_label(standing)}</span>
}

// A part's name, in the color of its standing.
pub view PartChip(name: Str, kind: Kind, standing: Standing) {
  <span class="part-chip is-{standing.name}" data-tip="{kind.label}, {standing.name}">
    <KindIcon kind={kind}/>{name}
  </span>
}
