// The Duchess's account, which closes a frugal summit.
import fields
import extra/data_table
import ../prose/names { day_name }
import ../rules/account { Entry, account, is_flawless }
import ../rules/summit { Summit }

data Line { day: Text, rewritten: Int, allowance: Int, all_first: Text, chamberlain: Text }
Line is fields.Fields

fn line(entry: Entry) -> Line {
  Line {
    day: day_name(entry.day),
    rewritten: entry.rewritten,
    allowance: entry.allowance,
    all_first: if entry.did_all_come_first { "Yes" } else { "No" },
    chamberlain: if entry.was_chamberlain_asked { "Asked" } else { "Not asked" },
  }
}

pub view Account(summit: Summit) {
  live entries = account(summit)
  live columns = [
    data_table.column("day", "Day", sortable: false),
    data_table.column("rewritten", "Cards rewritten", sortable: false),
    data_table.column("allowance", "Allowance", sortable: false),
    data_table.column("all_first", "All five first", sortable: false),
    data_table.column("chamberlain", "Chamberlain", sortable: false),
  ]
  live table = data_table.table(@entries.map(line), row => row.day, @columns)

  <article id="account" class="paper light">
    <p class="source">"From the household books of Middling"</p>
    <h2>"The Duchess’s Account"</h2>
    <data_table.Table table={@table} label="The Duchess’s account"/>
    if is_flawless(@entries) {
      <p class="closing">
        "“All five first, four days running, and not a word from the chamberlain. We shall let him retire.”"
      </p>
    }
  </article>
}
