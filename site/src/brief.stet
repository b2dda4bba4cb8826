// The part of the bar that's there only in a commission.
import icons { Icon }
import ./roundel { Token }
import ./rules/attempt { Attempt }
import ./rules/bank { Shop }
import ./rules/commission { Commission }
import ./session
import ./words

pub view Brief(commission: Commission) {
  live is_started = session.scene.workshop.is_started()
  live outcome = session.scene.workshop.outcome()

  // The button moves as its label and the bar change, so the second half of a double click may miss
  // it. Its old place is guarded for that long, or the click would take the focus or tap the
  // picture.
  var last_click: PointerEvent? = none

  action guard_place(event: PointerEvent) {
    restart if running

    @last_click = event
    await sleep(500ms)
    @last_click = none
  }

  fn press(event: PointerEvent) {
    if event.click_count > 1 { return }
    if event.click_count == 1 { guard_place(event) }
    if @is_started { session.try_again() } else { session.start() }
  }

  if @last_click is some(click) {
    <div
      class="old-place"
      style.left="{click.client_x - click.x}px"
      style.top="{click.client_y - click.y}px"
      style.width="{click.width}px"
      style.height="{click.height}px"
      on.mousedown.prevent={}
    ></div>
  }
  <section class="brief" aria-label="Commission">
    <h2>{commission.breed.title}</h2>
    <div class="actions">
      // It's one button, so that it keeps the focus.
      <button class="small primary" on.click={press(event)}>
        if @is_started { "Try again" } else { "Start" }
      </button>
      <button class="small" on.click={session.resume_day()}>"Back to the day"</button>
    </div>
    <div class="progress">
      if @outcome is none { <Order commission={commission}/> }
      <div role="status">
        if @outcome is some(attempt) { <Result attempt={attempt}/> }
      </div>
    </div>
  </section>
}

view Result(attempt: Attempt) {
  <div class="result" class.won={attempt.is_win()}>
    <h3>
      if attempt.is_win() { <Icon name={icons.award}/> }{words.result(attempt)}
    </h3>
    for shop in Shop.all {
      <p class.missed={attempt.missed_by(shop) > 0}>
        <strong>{words.stops(shop, attempt.stops(shop))}</strong>
        " ({words.commission_goal(shop, attempt.commission.goal(shop))})"
      </p>
    }
  </div>
}

// The horses in the order that they're carved. Those that have been are dimmed.
view Order(commission: Commission) {
  live horses = commission.horses()
  live carved = session.scene.workshop.line.received

  <ol class="order" aria-label="Horses, in the order that they’re carved">
    for horse in @horses key horse.serial {
      <li class.carved={horse.serial < @carved}><Token horse={horse}/></li>
    }
  </ol>
}
