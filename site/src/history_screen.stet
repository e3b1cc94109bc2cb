// Every round, newest first.
import locale
import extra/data_table { Query }
import ../../src/history { RoundSummary }
import ./layout { Shell }
import ./verdict { sequel_of }

view HistoryScreen(
  edit search: Text = "",
  edit page: Int = 1,
  edit page_size: Int = 25,
) at "/rounds" in Shell {
  live query = Query { search: @search, page: @page, page_size: @page_size }
  live found =
    await Server.history.rounds(Query { search: @search, page: @page, page_size: @page_size })
  live columns = [
    data_table.column("title", "Round", sortable: false, cell_class: "wrap"),
    data_table.column("opened_at", "Opened", sortable: false),
    data_table.column("result", "Result", cell_class: "wrap whole-line", has_data: false),
    data_table.column("good_calls", "Good", sortable: false),
    data_table.column("bad_calls", "Bad", sortable: false),
  ]
  live table = data_table.table(
    @found.rows,
    round => "{round.number}",
    @columns,
    @query,
    server_total: @found.total,
    is_loading: @found.query != @query,
    on.query: (@search, @page, @page_size) = (value.search, value.page, value.page_size),
  )

  <title>"Rounds"</title>
  <header>
    <hgroup>
      <h1>"Rounds"</h1>
      <p>"Search by title, cause or conclusion. A closed round stays just as it was."</p>
    </hgroup>
  </header>
  <data_table.DataTable table={@table} label="Rounds" empty="No round has been opened yet.">
    view cell(round, field) {
      match field {
        "title" => {
          <a class="row-link" href="/rounds/{round.number}">
            "Round {round.number}: {round.title}"
          </a>
          if round.is_open { <span class="badge primary">"Open"</span> }
        }
        "opened_at" => "{locale.moment_date(round.opened_at)}"
        "result" => <RoundResult round={round}/>
        else => "{@table.cell_text(round, field)}"
      }
    }
  </data_table.DataTable>
}

view RoundResult(round: RoundSummary) {
  <div class="round-result">
    <div class="chips">
      for cause in round.causes {
        <span class="part-chip {if cause.sequel is some(:fixed) { "is-cleared" } else { "is-cause" }}">
          "{cause.name}{sequel_of(cause)}"
        </span>
      }
      if round.good_calls + round.bad_calls == 0 {
        <span class="part-chip is-untried">"No calls"</span>
      } else if round.bad_calls == 0 {
        <span class="part-chip is-cleared">"All good"</span>
      } else if round.causes.is_empty() and round.unexplained_calls < round.bad_calls {
        <span class="part-chip is-suspect">"No cause named"</span>
      }
      if not round.causes.is_empty() and round.left_to_explain > round.unexplained_calls {
        <span class="part-chip is-suspect">"{round.left_to_explain} left to explain"</span>
      }
      if round.unexplained_calls > 0 {
        <span class="part-chip is-suspect">"{round.unexplained_calls} unexplained"</span>
      }
    </div>
    if not round.conclusion.is_blank() { <p class="call-note">{round.conclusion}</p> }
  </div>
}
