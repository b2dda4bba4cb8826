// The paper that lists the day's finished herds, or else this visit's attempts at a commission.
import fields
import extra/data_table
import ./rules/bank { Shop }
import ./rules/commission { Commission }
import ./rules/ledger { Entry }
import ./session
import ./words

pub view LedgerPaper() {
  if session.scene.workshop.commission() is some(commission) {
    <Attempts commission={commission}/>
  } else {
    <Accounts/>
  }
}

// ## The day

data Account { number: Int, herd: Text, unsorted: Int, washes: Int, teas: Int, rosettes: Text }
Account is fields.Fields

const account_columns = [
  data_table.column("number", "No.", width: 76, numeric: true),
  data_table.column("herd", "Herd", width: 184),
  data_table.column("unsorted", "Washes if unsorted", width: 184, numeric: true),
  data_table.column("washes", "Washes", width: 110, numeric: true),
  data_table.column("teas", "Tea breaks", width: 130, numeric: true),
  data_table.column("rosettes", "Rosettes", width: 156),
]

// The herds that both shops have finished, with the latest first.
fn accounts(entries: [Entry]) -> List<Account> {
  var found = List<Account>()
  for k, entry in reverse entries {
    if not entry.saddlers.is_done() { continue }
    winners = Shop.all.filter(shop => entry.tally(shop).has_rosette())
    found.push(Account {
      number: k + 1,
      herd: entry.breed.title,
      unsorted: entry.unsorted_washes,
      washes: entry.painter.stops,
      teas: entry.saddlers.stops,
      rosettes: winners.map(shop => words.worker(shop)).join(", "),
    })
  }

  found
}

view Accounts() {
  live rows = accounts(session.scene.workshop.ledger.entries)
  live table =
    data_table.table(@rows, account => "{account.number}", account_columns, is_paged: false)

  <data_table.Table table={@table} label="Finished herds" empty="No herd has been finished yet."/>
}

// ## A commission

data Report { number: Int, plan: Text, washes: Int, teas: Int, result: Text }
Report is fields.Fields

const report_columns = [
  data_table.column("number", "No.", width: 76, numeric: true),
  data_table.column("plan", "Lanes (painter/saddlers)", width: 220),
  data_table.column("washes", "Washes", width: 110, numeric: true),
  data_table.column("teas", "Tea breaks", width: 130, numeric: true),
  data_table.column("result", "Result", width: 304),
]

// This visit's finished attempts, with the latest first.
view Attempts(commission: Commission) {
  live made = session.attempts.filter(attempt => attempt.commission == commission)
  live rows = List
    .filled_by(@made.size, k => Report {
      number: k + 1,
      plan: @made[k].plan.text(),
      washes: @made[k].washes,
      teas: @made[k].teas,
      result: words.result(@made[k]),
    })
    .reversed()
  live table = data_table.table(@rows, report => "{report.number}", report_columns, is_paged: false)

  <data_table.Table
    table={@table}
    label="Attempts at {commission.breed.title}"
    empty="No attempt at {commission.breed.title} has been finished on this visit."
  />
}
