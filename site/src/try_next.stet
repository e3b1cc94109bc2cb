// The calls that are most worth placing next. Pressing one puts its parts in the form.
import locale
import ../../src/board { Suggestion, UsedPart }

pub view TryNext(suggestions: [Suggestion], on.choose: List<UsedPart>) {
  if suggestions.is_empty() { return }
  <section class="card try-next">
    <hgroup>
      <h2>"Try next"</h2>
      <p>"Good or bad, each of these calls settles one part."</p>
    </hgroup>
    <ul>
      for next in suggestions key next.tested.id {
        <li>
          <p>
            <strong>{next.tested.name}</strong>
            if not next.companions.is_empty() {
              " with {locale.list(next.companions.map(part => part.name))}"
            }
          </p>
          <button
            class="small"
            aria-label="Set up a call to test {next.tested.name}"
            on.click={on.choose([next.tested] + next.companions)}
          >
            "Set up"
          </button>
        </li>
      }
    </ul>
  </section>
}
