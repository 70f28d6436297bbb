// A table of all the week's requests.
import fields
import extra/data_table { column }
import ../game
import ../rules/day { Outcome }
import ../rules/week { Weekday }
import ../words/phrases { capitalized }
import ../words/remarks
import ./change { Change }

data Entry {
  day: Weekday,
  sender: Text,
  request: Text,
  answer: Text,
  feelings: Text,
  crates: Int,
  morale: Int,
}

Entry is fields.Fields

const columns = [
  column("request", "Request"),
  column("day", "Day"),
  column("sender", "From"),
  column("answer", "Answer"),
  column("feelings", "How it went down"),
  column("crates", "Crates", numeric: true),
  column("morale", "Morale", numeric: true),
]

fn entries() -> List<Entry> {
  var found = List<Entry>()
  for i, finished in game.week.days {
    found.append(finished.outcomes().map(outcome => entry(Weekday.all[i], outcome)))
  }

  found
}

fn entry(weekday: Weekday, outcome: Outcome) -> Entry {
  answer = match outcome.fate {
    :answered(_, given) => "{capitalized(given.answer.name)}. {given.wording()}"
    :fell => if outcome.is_approved { "None. Went ahead" } else { "None. Gave up" }
  }

  Entry {
    day: weekday,
    sender: outcome.request.sender.first_name,
    request: capitalized(outcome.request.topic)
      + if outcome.request.is_appeal { " (appeal)" } else { "" },
    answer,
    feelings: capitalized(remarks.feelings(outcome)),
    crates: outcome.crates(),
    morale: outcome.mood(),
  }
}

pub view Ledger() {
  live rows = entries()

  // No request is dealt twice in a week or appealed twice, so its marked name tells the rows apart.
  live table = data_table.table(@rows, row => row.request, columns)

  <data_table.Table table={@table} label="The week’s requests">
    view cell(row, field) {
      match field {
        "day" => "{row.day.label}"
        "crates" => <Change amount={row.crates}/>
        "morale" => <Change amount={row.morale}/>
        else => "{@table.cell_text(row, field)}"
      }
    }
  </data_table.Table>
  <data_table.Footer table={@table}/>
}
