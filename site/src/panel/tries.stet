// The table of tries with the chosen cup.
import fields { Fields }
import icons { Icon }
import extra/data_table { column }
import ../rules/trace { Verdict }
import ../session
import ./chart
import ./words

data Row { number: Int, verdict: Verdict, is_stirred: Bool, peak: Int, spent: Int }
Row is Fields

pub view Tries() {
  live rows = session.tries.map(entry => Row {
    number: entry.number,
    verdict: entry.verdict,
    is_stirred: entry.is_stirred,
    peak: entry.trace.peak(),
    spent: entry.spent,
  })

  live columns = [
    column("number", "Try", width: 52),
    column("verdict", "Result", width: 76),
    column("peak", "Peak", width: 62),
    column("spent", "Spent", width: 67),
    data_table.actions_column("Replay and drawing", width: 80),
  ]
  live table = data_table.table(
    @rows,
    row => "{row.number}",
    @columns,
    default_sort: "-number",
    is_paged: false,
  )

  <data_table.Table table={@table} label="Tries" cards={false} class="tries">
    view cell(row, field) {
      match field {
        "number" => "{row.number}"
        "verdict" => <span class={row.verdict.name}>
          {words.headline(row.verdict)}
          if row.is_stirred { <small class="stirred muted">" stirred"</small> }
        </span>
        "peak" => "{words.as_multiple(row.peak)}"
        "spent" => "{row.spent.with_commas()}"
        // The tour's rows have the same numbers as the player's, but not the same buttons.
        else => <RowButtons key={session.is_touring} number={row.number}/>
      }
    }
  </data_table.Table>
}

view RowButtons(number: Int) {
  <div class="row-buttons">
    if not session.is_touring {
      <button
        class="small"
        aria-label="Replay try {number}"
        disabled={session.is_dropping}
        on.click={
          session.open_replay(number)

          // Taking the focus scrolls the chart into sight.
          if not chart.is_held { Window.focus("force") }
        }
      >
        "Replay"
      </button>
    }
    <button
      class="ghost icon small"
      aria-label="Bring back drawing {number}"
      aria-current={session.shown_row?.number == number}
      data-tip="Bring back this drawing"
      on.click={session.bring_back(number)}
    >
      <Icon name={icons.undo_2}/>
    </button>
  </div>
}
