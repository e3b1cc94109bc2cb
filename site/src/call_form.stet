// The form in which an engineer records a test call.
import calls
import icons { Icon }
import locale
import router
import unicode
import widgets/toasts
import ../../src/board { Board, BoardStretch }
import ../../src/parts { ListedPart }
import ../../src/records { Kind, Note, Outcome, PartIds }
import ../../src/results
import ./layout { Field }
import ./lookups { latest_parts }
import ./part_forms { NewPartDialog }
import ./part_picker { PartPicker, Pick, picker_texts }

pub view CallForm(board: Board, edit picked: List<Pick>) {
  var is_adding_part = false
  live texts = picker_texts()
  live listed = latest_parts(board)
  live shown_picks = @picked.map(pick => pick.as_listed(@listed))

  // A picker that has text stays, even if a lead takes away its last part.
  live kinds = Kind.all.filter(kind => {
    @listed.any(it => it.kind == kind)
      or @shown_picks.any(it => it.kind == kind)
      or not @texts.text_in(kind).is_empty()
  })

  // The page keeps what's been typed by itself, but not what's been picked.
  task guard_picks {
    run while not @picked.is_empty()

    await router.ask_before_leaving("Leave without recording this call?")
  }

  fn record(outcome: Outcome, note: Note) {
    // The engineer may take a part that's only been typed to be in the call.
    for kind in @kinds {
      typed = @texts.text_in(kind)
      if not typed.is_blank() {
        fail calls.invalid("Pick “{typed}” from the list, or delete it.")
      }
    }

    parts = PartIds.of(@picked.map(pick => pick.id))
      else fail calls.invalid("Pick the parts that the call used.")
    number = await Server.results.record(board.number, parts, outcome, note)
    @picked = []
    toasts.show("Recorded call {number} as {outcome.name}.", kind: :success)
  }

  // The search that failed to find it is cleared. Any other text may be another part of the call.
  fn pick_new_part(part: ListedPart) {
    (name, kind) = (part.details.name, part.details.kind)
    @picked.push(Pick { id: part.id, name, kind })
    typed = @texts.text_in(kind)
    if not typed.is_empty() and contains_no_case(name, typed.trim()) { @texts.clear(kind) }
    @is_adding_part = false
  }

  // allow(unchecked-edit): the form only adds a call, and shows nothing that's saved.
  <form
    class="card call-form"
    aria-label="Record a call"
    on.submit={
      await record(form)
      form.reset()
    }
  >
    <h2>"Record a call"</h2>
    for kind in @kinds key kind {
      <PartPicker
        kind={kind}
        parts={@listed}
        texts={@texts}
        picked={@shown_picks}
        on.change={@picked = value}
      />
    }
    <small class="muted">
      "Is a part missing? "
      <button type="button" class="link" on.click={@is_adding_part = true}>"Add it"</button>
    </small>
    if not @picked.is_empty() { <Forecast parts={@listed} picked={@shown_picks}/> }
    <OutcomeChoice/>
    <Field
      label="Note (optional)"
      name="note"
      placeholder="What did you notice?"
      autocomplete="off"
    />
    <button class="primary">"Record call"</button>
  </form>
  if @is_adding_part {
    <NewPartDialog on.add={pick_new_part(value)} on.close={@is_adding_part = false}/>
  }
}

// text_search.contains would ignore accents too, and those tell two parts apart.
fn contains_no_case(name: Str, typed: Str) -> Bool {
  unicode.fold_simple(name).contains(unicode.fold_simple(typed))
}

view OutcomeChoice() {
  <fieldset name="outcome" class="outcomes">
    <legend>"How did it go?"</legend>
    <label class="good">
      <input type="radio" name="outcome" value="good" id="first-outcome" required/>
      <Icon name={icons.check}/>
      "Good"
    </label>
    <label class="bad">
      <input type="radio" name="outcome" value="bad" required/>
      <Icon name={icons.x}/>
      "Bad"
    </label>
  </fieldset>
}

// Says what the call would show, and warns of a kind of part that it has left out.
view Forecast(parts: [BoardStretch], picked: [Pick]) {
  live uncleared = picked
    .filter(pick => not parts.any(it => it.id == pick.id and it.standing is :cleared))
    .map(pick => pick.name)
  live left_out = Kind.all
    .filter(kind => kind.is_usual and not picked.any(it => it.kind == kind))
    .map(kind => kind.label.lower_ascii())

  <p class="forecast" role="status">
    if not @left_out.is_empty() {
      <span class="warning">
        "No {locale.list(@left_out, :disjunction)} is picked. If the call used one, add it, or the wrong part may be blamed. "
      </span>
    }
    match @uncleared[..] {
      [] => "These are all cleared, so a bad call would be unexplained."
      [only] => "A good call clears {only}. A bad one names it as the cause."
      else => "A good call clears {locale.list(@uncleared)}. A bad one can't tell them apart."
    }
  </p>
}
