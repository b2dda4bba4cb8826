// The papers on the foreman's desk, each of which opens in a dialog.
import widgets/dialog
import ./commissions
import ./help { Help }
import ./ledger_paper { LedgerPaper }
import ./plan_field { PlanField }
import ./rules/bank { LaneId, Shop, lane_count }
import ./session
import ./slider { Slider }
import ./words

pub table Paper | title: Str    | keys: Str {
  commissions   | "Commissions" | "c"
  plans         | "Plans"       | "b"
  ledger        | "Ledger"      | "l"
  help          | "Help"        | "?"
}

pub var opened: Paper? = none

pub fn open(paper: Paper) { @opened = paper }

pub view Desk() {
  paper = @opened else return

  <dialog.Dialog
    class="paper"
    class.plans={paper == :plans}
    aria-label={paper.title}
    on.close={@opened = none}
  >
    <header>
      <h2>{paper.title}</h2><button class="small" on.click={@opened = none}>"Close"</button>
    </header>
    match paper {
      :commissions => <commissions.Offers on.taken={@opened = none}/>
      :plans => <Plans/>
      :ledger => <LedgerPaper/>
      :help => <Help/>
    }
  </dialog.Dialog>
}

// Another way to build and to hurry, for a keyboard or a small screen.
view Plans() {
  <PlanField/>
  <p>
    if session.scene.workshop.is_started() {
      {words.refusal(:started, session.scene.workshop)}
    } else {
      "Set each lane’s length, or hurry its front horse. A bank keeps at least one stall, and there’s timber for {session.scene.workshop.spare_timber().with_noun("more stall", "more stalls")}."
    }
  </p>
  <div class="banks">
    for shop in Shop.all {
      <fieldset>
        <legend>{words.bank_name(shop)}</legend>
        for lane in 0..lane_count { <LanePlan shop={shop} lane={lane}/> }
      </fieldset>
    }
  </div>
}

view LanePlan(shop: Shop, lane: LaneId) {
  live built = session.scene.workshop.line.bank(shop).lanes[lane]
  live is_fixed = session.scene.workshop.is_started()

  name = "{words.bank_name(shop)}, lane {lane + 1}"
  stalls: Int = @built.stalls

  <div class="lane">
    <Slider
      stalls={stalls}
      aria-label={name}
      aria-disabled={@is_fixed}
      on.choose={_ = session.build(shop, lane, value)}
    />
    <output>"{stalls}"</output>
    // It isn't `disabled`, or it would lose the focus whenever the lane ran empty.
    <button
      class="small"
      aria-label="Hurry {name}"
      aria-disabled={@is_fixed or @built.horses.is_empty()}
      on.click={if @built.horses.first() is some(horse) { session.nudge(horse.serial) }}
    >
      "Hurry"
    </button>
    <small>{words.front_of(@built)}</small>
  </div>
}
