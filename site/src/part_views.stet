// How a part is drawn, wherever it appears.
import icons { Icon }
import ../../src/records { Kind }

pub view KindIcon(kind: Kind) {
  match kind {
    :office => <Icon name={icons.building}/>
    :client => <Icon name={icons.app_window}/>
    :relay => <Icon name={icons.server}/>
    :other => <Icon name={icons.plug}/>
  }
}

pub view PartName(name: Str, kind: Kind) { <span class="part"><KindIcon kind={kind}/>{name}</span> }
