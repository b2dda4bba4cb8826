// The paper that lists the commissions, with the best attempt at each.
import fields
import icons { Icon }
import extra/data_table
import ./rules/commission { Commission }
import ./session
import ./words

data Offer { name: Text, title: Text, timber: Int, washes: Int, teas: Int, best: Text }
Offer is fields.Fields

const offer_columns = [
  data_table.column("title", "Commission", sortable: false, width: 170),
  data_table.column("timber", "Timber", sortable: false, width: 76, numeric: true),
  data_table.column("washes", "Most washes", sortable: false, width: 112, numeric: true),
  data_table.column("teas", "Most tea breaks", sortable: false, width: 130, numeric: true),
  data_table.column("best", "Best attempt", sortable: false),
  data_table.actions_column("Take", width: 84),
]

pub view Offers(on.taken) {
  live rows = Commission.all.map(commission => Offer {
    name: commission.name,
    title: commission.breed.title,
    timber: commission.timber,
    washes: commission.most_washes,
    teas: commission.most_teas,
    best: session.records.best_at(commission).map(attempt => words.best(attempt)) else "None yet",
  })

  live table = data_table.table(@rows, offer => offer.name, offer_columns, is_paged: false)

  <p>"Each has 48 horses in a fixed order. Meet both of its goals to win. The day will wait."</p>
  if session.has_failed_to_save {
    <p class="warning">
      "This browser couldn’t save your best attempts, so a reload may lose them."
    </p>
  }
  <data_table.Table table={@table} label="The six commissions">
    view cell(offer, field) {
      commission = Commission.from_name(offer.name) else return
      match field {
        "title" => <span class="title">
          {offer.title}
          if session.records.is_won(commission) {
            <span class="won" role="img" aria-label="Rosette"><Icon name={icons.award}/></span>
          }
        </span>
        "best" => <span class="best">{offer.best}</span>
        "timber" | "washes" | "teas" => "{@table.cell_text(offer, field)}"
        else => <button
          class="small"
          aria-label="Take {offer.title}"
          on.click={
            session.take_on(commission)
            on.taken()
          }
        >
          "Take"
        </button>
      }
    }
  </data_table.Table>
}
