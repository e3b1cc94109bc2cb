// The field in which an engineer picks a call's parts of one kind.
import text_search
import widgets/combobox { MultiSelect, Option }
import ../../src/board { BoardStretch }
import ../../src/records { Kind }
import ./part_views { StandingBadge }

// A part that's been picked. It has its own name, so that it stays in the form even if it leaves
// the board, and a call is never sent without a part that its engineer chose.
pub data Pick { id: Text, name: Text, kind: Kind }

// A lead may have changed its name or its kind since it was picked.
pub fn Pick.as_listed(self, parts: [BoardStretch]) -> Pick {
  part = parts.first_where(it => it.id == @id) else return self
  Pick { id: part.id, name: part.name, kind: part.kind }
}

// A MultiSelect keeps its own text, and only loses it by starting over, so `clearings` is its key.
data Search { text: Text, clearings: Int }

// What's typed in each of a form's pickers.
pub helper picker_texts() {
  var searches = Map<Kind, Search>()

  pub fn text_in(kind: Kind) -> Text { @searches.get(kind)?.text else "" }

  pub fn key_of(kind: Kind) -> Int { @searches.get(kind)?.clearings else 0 }

  pub fn follow(kind: Kind, text: Text) {
    @searches[kind] = Search { text, clearings: key_of(kind) }
  }

  pub fn clear(kind: Kind) {
    @searches[kind] = Search { text: "", clearings: key_of(kind) + 1 }
  }
}

// `picked` has the parts of every kind, and so does what `on.change` is given.
pub view PartPicker(
  kind: Kind,
  parts: [BoardStretch],
  texts: picker_texts,
  picked: [Pick],
  on.change: List<Pick>,
) {
  live chosen =
    picked.filter(it => it.kind == kind).map(it => Option { value: it.id, label: it.name })
  live typed = Text(texts.text_in(kind).trim())
  live is_repeat = @chosen.any(it => text_search.equals_no_case(it.label, @typed))

  // Enter picks the first. So "East" comes before "Asia East", and offers nothing once it's picked.
  live options = parts
    .filter(it => it.kind == kind and not it.is_retired and not @is_repeat)
    .filter(it => text_search.contains(it.name, @typed))
    .sorted_by(it => not text_search.equals_no_case(it.name, @typed))
    .map(it => Option { value: it.id, label: it.name })

  <div class="picker">
    <label for="pick-{kind.name}">{kind.plural}</label>
    <MultiSelect
      key={texts.key_of(kind)}
      id="pick-{kind.name}"
      placeholder={if @chosen.is_empty() { "Choose or type" }}
      chosen={@chosen}
      options={@options}
      no_options={if @is_repeat { "That's already picked." } else { none }}
      on.search={texts.follow(kind, value)}
      on.change={
        of_this_kind = value.map(option => Pick { id: option.value, name: option.label, kind })
        on.change(picked.filter(pick => pick.kind != kind) + of_this_kind)
      }
    >
      view row(option) {
        <span class="part-option">
          <span>{option.label}</span>
          if parts.first_where(it => it.id == option.value) is some(part) {
            <StandingBadge standing={part.standing}/>
          }
        </span>
      }
    </MultiSelect>
  </div>
}
