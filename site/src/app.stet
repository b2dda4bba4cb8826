// The page: it moves the world on and draws it at each frame.
import browser
import gpu
import graphics
import shading { vec2 }
import widgets/toasts
import widgets/tooltips
import ./art/picture
import ./bar { Bar }
import ./desk
import ./hand
import ./keys
import ./rules/workshop { Workshop }
import ./session
import ./signs { Signs }
import ./world/spills { Spills }
import ./world/world { World }

// No handler can run the line without splashing the floor, or splash it without a wash.
claim never uses Workshop.beat except [World.step]
claim never uses Spills.fling except [World.step]

var screen: HTMLCanvasElement? = none
var has_gpu: Bool? = none

// A browser may take its GPU away, as after a long sleep, and then have none for a while.
task find_gpu {
  loop {
    @has_gpu = await gpu.start()
    if @has_gpu == true {
      await gpu.lost()
      @has_gpu = none
    }

    await sleep(2s)
  }
}

task play {
  run while @has_gpu == true and @screen is some(canvas)

  var last_frame = await Window.next_frame()
  loop {
    now = await Window.next_frame()

    // A hidden tab gets no frames, so the gap is limited.
    session.advance(F32(min(now - last_frame, 100.0) / 1000.0))
    last_frame = now
    graphics.resize_to_display(canvas)
    session.resize(vec2(F32(canvas.client_width), F32(canvas.client_height)))
    picture.draw(session.scene, hand.pointed, canvas, session.lens.shown())
  }
}

view Page() {
  <main class="dark" on.keydown={keys.press(event)}>
    <div class="stage">
      if @has_gpu == true { <Signs/> }
      <canvas
        role="img"
        aria-label="A workshop where rocking horses pass through holding lanes to a painter and two saddlers."
        class.pointing={hand.pointed != :nothing}
        on.mount={@screen = element}
        on.pointerdown={hand.press(event)}
        on.pointermove={hand.move(event)}
        on.pointerup={hand.lift(event)}
        on.pointercancel={hand.cancel(event)}
        on.pointerleave={hand.leave()}
        on.wheel.prevent={hand.turn_wheel(event)}
        tabindex="0"
        on.keydown={hand.press_key(event)}
      ></canvas>
      <div class="focus-frame"><p>"The arrow keys look around, and + and − zoom."</p></div>
      if @has_gpu == false { <p class="alert">"This page needs WebGPU."</p> }
    </div>
    <Bar/>
    <desk.Desk/>
    <toasts.ToastList/>
    <tooltips.Tooltips/>
  </main>
}
