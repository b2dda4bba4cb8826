// The papers on the foreman's desk, each of which opens in a dialog.
import widgets/dialog
import ./commissions
import ./help { Help }
import ./ledger_paper { LedgerPaper }
import ./plans { Plans }

pub table Paper | title: Str    | keys: Str {
  commissions   | "Commissions" | "c"
  plans         | "Plans"       | "b"
  ledger        | "Ledger"      | "l"
  help          | "Help"        | "?"
}

pub var opened: Paper? = none

pub fn open(paper: Paper) { @opened = paper }

pub view Desk() {
  paper = @opened else return

  // plans.css lays out the page round a paper that has the class `plans`.
  <dialog.Dialog
    class="paper"
    class.plans={paper == :plans}
    aria-label={paper.title}
    on.close={@opened = none}
  >
    <header>
      <h2>{paper.title}</h2><button class="small" on.click={@opened = none}>"Close"</button>
    </header>
    match paper {
      :commissions => <commissions.Offers on.taken={@opened = none}/>
      :plans => <Plans/>
      :ledger => <LedgerPaper/>
      :help => <Help/>
    }
  </dialog.Dialog>
}
