// The form in which an engineer records a test call.
import calls
import icons { Icon }
import locale
import text_search
import widgets/combobox { MultiSelect, Option }
import widgets/toasts
import ../../src/board { Board, BoardPart }
import ../../src/records { Kind, Note, Outcome, PartIds }
import ../../src/results
import ./layout { Field }
import ./part_forms { NewPartDialog }
import ./part_views { StandingBadge }

// A part that's been picked. It has its own name, so that it stays in the form even if it leaves
// the board, and a call is never sent without a part that its engineer chose.
pub data Pick { id: Text, name: Text, kind: Kind }

// The dialog for a missing part is beside the form, since one form can't be inside another.
pub view CallDesk(board: Board, edit picked: List<Pick>) {
  var is_adding_part = false

  <CallForm board={board} picked={edit @picked} on.add_part={@is_adding_part = true}/>
  if @is_adding_part {
    <NewPartDialog
      on.add={
        @picked.push(Pick { id: value.id, name: value.details.name, kind: value.details.kind })
        @is_adding_part = false
      }
      on.close={@is_adding_part = false}
    />
  }
}

view CallForm(board: Board, edit picked: List<Pick>, on.add_part) {
  var searches = Map<Kind, Text>()
  live kinds = Kind.all.filter(kind => {
    board.parts.any(it => it.kind == kind) or @picked.any(it => it.kind == kind)
  })

  fn record(outcome: Outcome, note: Note) {
    // The engineer may take a part that's only been typed to be in the call.
    for kind in @kinds {
      if @searches.get(kind) is some(typed) and not typed.is_blank() {
        fail calls.invalid("Pick “{typed}” from the list, or delete it.")
      }
    }

    parts = PartIds.of(@picked.map(pick => pick.id))
      else fail calls.invalid("Pick the parts that the call used.")
    number = await Server.results.record(board.number, parts, outcome, note)
    @picked = []
    toasts.show("Recorded call {number} as {outcome.name}.", kind: :success)
  }

  // allow(unchecked-edit): the form only adds a call, and shows nothing that's saved.
  <form
    class="card call-form"
    aria-label="Record a call"
    on.submit={
      await record(form)
      form.reset()
    }
  >
    <h2>"Record a call"</h2>
    for kind in @kinds key kind {
      <PartPicker
        kind={kind}
        parts={board.parts}
        search={@searches.get(kind) else ""}
        picked={edit @picked}
        on.search={@searches[kind] = value}
      />
    }
    <small class="muted">
      "Is a part missing? "
      <button type="button" class="link" on.click={on.add_part()}>"Add it"</button>
    </small>
    if not @picked.is_empty() { <Forecast parts={board.parts} picked={@picked}/> }
    <fieldset name="outcome" class="outcomes">
      <legend>"How did it go?"</legend>
      <label class="good">
        <input type="radio" name="outcome" value="good" id="first-outcome" required/>
        <Icon name={icons.check}/>
        "Good"
      </label>
      <label class="bad">
        <input type="radio" name="outcome" value="bad" required/><Icon name={icons.x}/>"Bad"
      </label>
    </fieldset>
    <Field
      label="Note (optional)"
      name="note"
      placeholder="What did you notice?"
      autocomplete="off"
    />
    <button class="primary">"Record call"</button>
  </form>
}

view PartPicker(
  kind: Kind,
  parts: [BoardPart],
  search: Str,
  edit picked: List<Pick>,
  on.search: Text,
) {
  live chosen =
    @picked.filter(it => it.kind == kind).map(it => Option { value: it.id, label: it.name })
  live options = parts
    .filter(it => it.kind == kind and not it.is_retired and text_search.contains(it.name, search))
    .map(it => Option { value: it.id, label: it.name })

  <div class="picker">
    <label for="pick-{kind.name}">{kind.plural}</label>
    <MultiSelect
      id="pick-{kind.name}"
      placeholder={if @chosen.is_empty() { "Choose or type" }}
      chosen={@chosen}
      options={@options}
      on.search={on.search(value)}
      on.change={
        @picked.retain(pick => pick.kind != kind)
        for option in value {
          @picked.push(Pick { id: option.value, name: option.label, kind })
        }
      }
    >
      view row(option) {
        <span class="part-option">
          <span>{option.label}</span>
          if parts.first_where(it => it.id == option.value) is some(part) {
            <StandingBadge standing={part.standing}/>
          }
        </span>
      }
    </MultiSelect>
  </div>
}

// Says what the call would show, and warns of a kind of part that it has left out.
view Forecast(parts: [BoardPart], picked: [Pick]) {
  live uncleared = picked
    .filter(pick => not parts.any(it => it.id == pick.id and it.standing is :cleared))
    .map(pick => pick.name)
  live left_out = Kind.all
    .filter(kind => kind.is_usual and not picked.any(it => it.kind == kind))
    .map(kind => kind.label.lower_ascii())

  <p class="forecast" role="status">
    if not @left_out.is_empty() {
      <span class="warning">
        "No {locale.list(@left_out, :disjunction)} is picked. If the call used one, add it, or the wrong part may be blamed. "
      </span>
    }
    match @uncleared[..] {
      [] => "These are all cleared, so a bad call would be unexplained."
      [only] => "A good call clears {only}. A bad one names it as the cause."
      else => "A good call clears {locale.list(@uncleared)}. A bad one can't tell them apart."
    }
  </p>
}
