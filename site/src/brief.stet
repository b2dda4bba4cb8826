// The part of the bar that's there only in a commission.
import ./roundel { Token }
import ./rules/commission { Commission }
import ./session

pub view Brief(commission: Commission) {
  live is_started = session.scene.workshop.is_started()

  <section class="brief" aria-label="Commission">
    <h2>{commission.breed.title}</h2>
    <div class="actions">
      // It's one button, so that it keeps the focus.
      <button
        class="small primary"
        on.click={if @is_started { session.try_again() } else { session.start() }}
      >
        if @is_started { "Try again" } else { "Start" }
      </button>
      <button class="small" on.click={session.resume_day()}>"Back to the day"</button>
    </div>
    <Order commission={commission}/>
  </section>
}

// The horses in the order that they're carved. Those that have been are dimmed.
view Order(commission: Commission) {
  live horses = commission.horses()
  live carved = session.scene.workshop.line.received

  <ol class="order" aria-label="Horses, in the order that they’re carved">
    for horse in @horses key horse.serial {
      <li class.carved={horse.serial < @carved}><Token horse={horse}/></li>
    }
  </ol>
}
