// The part of the bar that's there only in a commission.
import ./rules/commission { Commission }
import ./session

pub view Brief(commission: Commission) {
  live is_started = session.scene.workshop.is_started()

  <section class="brief" aria-label="Commission">
    <h2>{commission.breed.title}</h2>
    <div class="actions">
      // It's one button, so that it keeps the focus.
      <button
        class="small primary"
        on.click={if @is_started { session.try_again() } else { session.start() }}
      >
        if @is_started { "Try again" } else { "Start" }
      </button>
      <button class="small" on.click={session.resume_day()}>"Back to the day"</button>
    </div>
  </section>
}
