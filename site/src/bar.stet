// The bar of figures and controls under the picture.
import icons { Icon }
import ./desk
import ./rules/bank { Shop }
import ./rules/herd { Breed, herd_size }
import ./session { Speed }
import ./words

pub view Bar() {
  <footer class="bar">
    for shop in Shop.all { <Score shop={shop}/> }
    <Timber/>
    <div class="controls">
      <NextHerd/>
      <Speeds/>
      <div>
        for paper in desk.Paper.all {
          <button class="small ghost" on.click={desk.open(paper)}>{paper.title}</button>
        }
      </div>
    </div>
  </footer>
}

// How a shop is doing with the herd that it's on.
view Score(shop: Shop) {
  live current = session.scene.workshop.ledger.current(shop)
  live rosettes = session.scene.workshop.ledger.rosettes(shop)

  entry = @current else return
  tally = entry.tally(shop)

  <section class="score {shop.name}" aria-label={words.worker(shop)}>
    <h2>{words.worker(shop)} <small>{entry.breed.title}</small></h2>
    <span class="rosettes" data-tip="Rosettes won" tabindex="0">
      <Icon name={icons.award}/>"{@rosettes}"
    </span>
    <p class.over={tally.stops > tally.goal}>
      <strong>{words.stops(shop, tally.stops)}</strong>
      <small>{words.goal(shop, tally.goal)}</small>
    </p>
    <progress aria-label="Horses finished" max={herd_size} value={tally.finished}></progress>
  </section>
}

view Timber() {
  live spare = session.scene.workshop.spare_timber()

  <p class="timber">
    <strong>"{@spare}"</strong>
    <small>
      if @spare == 1 { "stall to build" } else { "stalls to build" }
    </small>
  </p>
}

view NextHerd() {
  live next = session.scene.workshop.next_breed

  <label class="next">
    "Next herd"
    <select value={@next} on.change={session.order_next(value)}>
      for breed in Breed.all { <option value={breed.name}>{breed.title}</option> }
    </select>
  </label>
}

view Speeds() {
  <div class="segmented" role="group" aria-label="Speed">
    for speed in Speed.all {
      <button
        class="small"
        aria-pressed={session.speed == speed}
        on.click={session.set_speed(speed)}
      >
        {speed.label}
      </button>
    }
  </div>
}
