// The bar of figures and controls under the picture.
import icons { Icon }
import ./brief { Brief }
import ./desk
import ./rules/bank { Shop }
import ./rules/herd { Breed, herd_size }
import ./session { Speed }
import ./words

pub view Bar() {
  live commission = session.scene.workshop.commission()

  <footer class="bar">
    if @commission is some(taken) { <Brief commission={taken}/> }
    for shop in Shop.all { <Score shop={shop}/> }
    <Timber/>
    <div class="controls">
      if @commission is none { <NextHerd/> }
      <Opener paper={:commissions}/>
      <Speeds/>
      <div>
        for paper in [desk.Paper.plans, :ledger, :help] { <Opener paper={paper}/> }
      </div>
    </div>
  </footer>
}

view Opener(paper: desk.Paper) {
  <button class="small ghost" on.click={desk.open(paper)}>{paper.title}</button>
}

// How a shop is doing with the newest herd that it has begun. A commission has only the one.
view Score(shop: Shop) {
  live is_day = session.scene.workshop.job is :day
  live herd = session.scene.workshop.ledger.current(shop)
  live current = session.scene.workshop.ledger.entries.get(@herd)
  live rosettes = session.scene.workshop.ledger.rosettes(shop)

  entry = @current else return
  tally = entry.tally(shop)

  <section class="score {shop.name}" aria-label={words.worker(shop)}>
    <h2>
      {words.worker(shop)} if @is_day { <small>{entry.breed.title}</small> }
    </h2>
    if @is_day {
      <span class="rosettes" data-tip="Rosettes won" tabindex="0">
        <Icon name={icons.award}/>"{@rosettes}"
      </span>
    }
    <p class.over={tally.stops > tally.goal}>
      <strong>{words.stops(shop, tally.stops)}</strong>
      <small>
        if @is_day {
          {words.goal(shop, tally.goal)}
        } else {
          {words.commission_goal(shop, tally.goal)}
        }
      </small>
    </p>
    <progress aria-label="Horses finished" max={herd_size} value={tally.finished}></progress>
  </section>
}

view Timber() {
  live spare = session.scene.workshop.spare_timber()
  live use = if session.scene.workshop.is_started() { "left over" } else { "to build" }

  <p class="timber">
    <strong>"{@spare}"</strong>
    <small>
      if @spare == 1 { "stall {@use}" } else { "stalls {@use}" }
    </small>
  </p>
}

view NextHerd() {
  live next = session.scene.workshop.next_breed

  <label class="next">
    "Next herd"
    <select value={@next} on.change={session.order_next(value)}>
      for breed in Breed.all { <option value={breed.name}>{breed.title}</option> }
    </select>
  </label>
}

view Speeds() {
  <div class="segmented" role="group" aria-label="Speed">
    for speed in Speed.all {
      <button
        class="small"
        aria-pressed={session.speed == speed}
        on.click={session.set_speed(speed)}
      >
        {speed.label}
      </button>
    }
  </div>
}
