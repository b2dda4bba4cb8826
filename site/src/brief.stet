// The part of the bar that's there only in a commission.
import icons { Icon }
import ./roundel { Token }
import ./rules/attempt { Attempt }
import ./rules/bank { Shop }
import ./rules/commission { Commission }
import ./session
import ./words

pub view Brief(commission: Commission) {
  live is_started = session.scene.workshop.is_started()
  live outcome = session.scene.workshop.outcome()

  <section class="brief" aria-label="Commission">
    <h2>{commission.breed.title}</h2>
    <div class="actions">
      // It's one button, so that it keeps the focus.
      <button
        class="small primary"
        on.click={if @is_started { session.try_again() } else { session.start() }}
      >
        if @is_started { "Try again" } else { "Start" }
      </button>
      <button class="small" on.click={session.resume_day()}>"Back to the day"</button>
    </div>
    <div class="progress">
      if @outcome is none { <Order commission={commission}/> }
      <div role="status">
        if @outcome is some(attempt) { <Result attempt={attempt}/> }
      </div>
    </div>
  </section>
}

view Result(attempt: Attempt) {
  <div class="result" class.won={attempt.is_win()}>
    <h3>
      if attempt.is_win() { <Icon name={icons.award}/> }{words.result(attempt)}
    </h3>
    for shop in Shop.all {
      <p class.missed={attempt.missed_by(shop) > 0}>
        <strong>{words.stops(shop, attempt.stops(shop))}</strong>
        " ({words.commission_goal(shop, attempt.commission.goal(shop))})"
      </p>
    }
  </div>
}

// The horses in the order that they're carved. Those that have been are dimmed.
view Order(commission: Commission) {
  live horses = commission.horses()
  live carved = session.scene.workshop.line.received

  <ol class="order" aria-label="Horses, in the order that they’re carved">
    for horse in @horses key horse.serial {
      <li class.carved={horse.serial < @carved}><Token horse={horse}/></li>
    }
  </ol>
}
