// The field at the top of the plans, which shows the banks and takes a whole plan for them.
import ./rules/plan { Plan }
import ./session
import ./words

pub view PlanField() {
  live standing = session.scene.workshop.plan().text()
  var text = @standing
  var message: Text? = none

  fn refresh() { (@text, @message) = (@standing, none) }

  task follow_banks {
    restart on @standing

    refresh()
  }

  fn build() {
    plan = Plan.parse(@text) else {
      @message = words.plan_form
      return
    }

    match session.rebuild(plan) {
      some(refusal) => @message = words.unbuilt(plan, refusal, session.scene.workshop.timber)
      none => refresh()
    }
  }

  <form class="plan" on.submit={build()}>
    <label for="plan">"Plan"</label>
    // A phone's keypad for numbers has no slash, so this takes the keyboard for text.
    <input
      id="plan"
      value={edit @text}
      autocomplete="off"
      autocapitalize="off"
      spellcheck="false"
      enterkeyhint="go"
      aria-invalid={@message is not none}
      aria-describedby="plan-message"
    />
    <button>"Build"</button>
    if @message is some(message) {
      <p id="plan-message" class="danger" role="alert">{message}</p>
    }
  </form>
}
