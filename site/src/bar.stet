// The bar of figures and controls under the picture.
import ./session { Speed }

pub view Bar() {
  <footer class="bar">
    <Speeds/>
  </footer>
}

view Speeds() {
  <div class="segmented" role="group" aria-label="Speed">
    for speed in Speed.all {
      <button
        class="small"
        aria-pressed={session.speed == speed}
        on.click={session.set_speed(speed)}
      >
        {speed.label}
      </button>
    }
  </div>
}
