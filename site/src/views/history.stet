// Every entry about a pot, with the newest first.
import fields
import icons { Icon }
import extra/data_table { Query }
import extra/data_table/pagination
import widgets/dialog
import ../recording
import ../rules/pot { Entry, Pot }
import ../store
import ../words

data Line { id: Int, date: Text, what: Text, tone: Text, is_old_soil: Bool, is_after_trip: Bool }
pub Line is fields.Fields

const columns = [
  data_table.column("date", "Date", sortable: false),
  data_table.column("what", "Entry", sortable: false),
  data_table.actions_column("Delete"),
]

fn lines_of(entries: [Entry]) -> List<Line> {
  repotted_at = entries.find_last_where(entry => entry.event is :repotted(_, _)) else 0
  var lines = List<Line>()
  for at, entry in reverse entries {
    lines.push(Line {
      id: entry.id,
      date: words.date_with_year(entry.day),
      what: words.happening(entry.event),
      tone: if entry.event is :checked(feel, _) { feel.name } else { "" },
      is_old_soil: at < repotted_at,
      is_after_trip: entry.is_after_trip,
    })
  }

  lines
}

pub view History(pot: Pot) {
  var query = Query { page_size: 10 }
  live table = data_table.table(
    lines_of(pot.entries),
    line => "{line.id}",
    columns,
    @query,
    on.query: @query = value,
  )

  <section class="stack history" tabindex="-1">
    <h3>"Diary"</h3>
    <data_table.Table table={@table} label="Entries" empty="No entries yet." cards={false}>
      view cell(line, field) {
        match field {
          "date" => <span class="date">{line.date}</span>
          "what" => {
            <span class="what" data-feel={line.tone}>{line.what}</span>
            if line.is_old_soil { " " <span class="badge">"old soil"</span> }
            if line.is_after_trip {
              <small class="untimed muted">"not timed: after a trip"</small>
            }
          }
          else => <button
            class="ghost small icon"
            aria-label="Delete {line.date}: {line.what}"
            on.click={erase(copy pot, line)}
          >
            <Icon name={icons.trash}/>
          </button>
        }
      }
    </data_table.Table>
    if @table.page_count > 1 {
      <pagination.Pagination
        page={@table.page_number}
        page_count={@table.page_count}
        on.change={@query.page = value}
      />
    }
  </section>
}

action erase(pot: Pot, line: Line) {
  skip if running

  entry = pot.entries.first_where(it => it.id == line.id) else return
  if await dialog.confirm(
    "Delete this entry?",
    detail: "{line.date}: {line.what}.",
    accept: "Delete it",
    is_destructive: true,
  ) {
    recording.offer_undo.stop()
    store.change(home => home.erase(pot.id, entry))
  }
}
