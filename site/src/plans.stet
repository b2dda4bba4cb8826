// The paper with a slider and a button for each lane. It's another way to build and to hurry, for a
// keyboard or a small screen.
import ./plan_field { PlanField }
import ./rules/bank { LaneId, Shop, lane_count }
import ./session
import ./slider { Slider }
import ./words

pub view Plans() {
  <PlanField/>
  <p>
    if session.scene.workshop.is_started() {
      {words.refusal(:started, session.scene.workshop)}
    } else {
      "Set each lane’s length, or hurry its front horse. A bank keeps at least one stall, and there’s timber for {session.scene.workshop.spare_timber().with_noun("more stall", "more stalls")}."
    }
  </p>
  <div class="banks">
    for shop in Shop.all {
      <fieldset>
        <legend>{words.bank_name(shop)}</legend>
        for lane in 0..lane_count { <LanePlan shop={shop} lane={lane}/> }
      </fieldset>
    }
  </div>
}

view LanePlan(shop: Shop, lane: LaneId) {
  live built = session.scene.workshop.line.bank(shop).lanes[lane]
  live is_fixed = session.scene.workshop.is_started()

  name = "{words.bank_name(shop)}, lane {lane + 1}"
  stalls: Int = @built.stalls

  <div class="lane">
    <Slider
      stalls={stalls}
      aria-label={name}
      aria-disabled={@is_fixed}
      on.choose={_ = session.build(shop, lane, value)}
    />
    <output>"{stalls}"</output>
    // It isn't `disabled`, or it would lose the focus whenever the lane ran empty.
    <button
      class="small"
      aria-label="Hurry {name}"
      aria-disabled={@is_fixed or @built.horses.is_empty()}
      on.click={if @built.horses.first() is some(horse) { session.nudge(horse.serial) }}
    >
      "Hurry"
    </button>
    <small>{words.front_of(@built)}</small>
  </div>
}
