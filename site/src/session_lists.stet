// Sessions as cards, for a few, and as a table, for a whole studio's.
import fields
import locale
import time
import extra/data_table { DataTable }
import ../../src/sittings { Summary }
import ./session_header { when }

// On the day, a session that has something to take opens at the studio screen.
fn address(summary: Summary, today: time.Date) -> Href {
  if summary.booking.date == today and summary.shot_count > 0 {
    "/sessions/{summary.id}/studio"
  } else {
    "/sessions/{summary.id}"
  }
}

fn shots_text(summary: Summary) -> Text {
  if summary.taken_count == 0 { return summary.shot_count.with_noun("shot", "shots") }
  "{summary.taken_count} of {summary.shot_count} taken"
}

// Draws nothing if there are no sessions.
pub view SessionCards(heading: Str, summaries: [Summary], today: time.Date) {
  if summaries.is_empty() { return }
  <div class="stack session-group">
    <h2 class="eyebrow">{heading}</h2>
    <div class="session-cards">
      for summary in summaries {
        <a class="card session-card" href={address(summary, today)}>
          <h3>{summary.booking.title}</h3>
          <p class="muted">{when(summary.booking)}</p>
          <div class="row">
            <span class="badge">{summary.relative_count.with_noun("relative", "relatives")}</span>
            <span class="badge primary">{shots_text(summary)}</span>
          </div>
        </a>
      }
    </div>
  </div>
}

data Row { summary: Summary, period: Text }

Row is fields.Fields

fn period_of(date: time.Date, today: time.Date) -> Text {
  if date < today { "Past" } else if date == today { "Today" } else { "Coming up" }
}

pub view SessionTable(summaries: [Summary], today: time.Date) {
  live rows =
    summaries.map(summary => Row { summary, period: period_of(summary.booking.date, today) })
  live columns = [
    data_table.column("summary.booking.title", "Occasion"),
    data_table.column("summary.customer", "Customer"),
    data_table.column("period", "When", filter: true),
    data_table.column("summary.booking.date", "Date"),
    data_table.column("summary.relative_count", "Relatives"),
    data_table.column("summary.shot_count", "Shots"),
  ]
  live table = data_table.table(@rows, row => row.summary.id, @columns)

  <DataTable table={@table} label="Sessions">
    view cell(row, field) {
      details = row.summary.booking
      match field {
        "summary.booking.title" => <a class="row-link" href={address(row.summary, today)}>
          {details.title}
        </a>
        "summary.booking.date" => "{locale.date(details.date)}, {locale.time(details.starts_at)}"
        "summary.shot_count" => "{shots_text(row.summary)}"
        else => "{@table.cell_text(row, field)}"
      }
    }
  </DataTable>
}
