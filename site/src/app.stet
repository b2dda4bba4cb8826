// The page: it moves the world on and draws it at each frame.
import browser
import gpu
import graphics
import shading { vec2 }
import ./art/picture
import ./camera { Camera }
import ./rules/workshop { Workshop }

var screen: HTMLCanvasElement? = none
var has_gpu: Bool? = none
var lens = Camera()

// A browser may take its GPU away, as after a long sleep, and then have none for a while.
task find_gpu {
  loop {
    @has_gpu = await gpu.start()
    if @has_gpu == true {
      await gpu.lost()
      @has_gpu = none
    }

    await sleep(2s)
  }
}

task play {
  run while @has_gpu == true and @screen is some(canvas)

  shop = Workshop(1)
  loop {
    _ = await Window.next_frame()
    graphics.resize_to_display(canvas)
    @lens.resize(vec2(F32(canvas.client_width), F32(canvas.client_height)))
    picture.draw(shop, canvas, @lens.shown())
  }
}

view Page() {
  <main>
    <canvas
      role="img"
      aria-label="A workshop where rocking horses pass through holding lanes to a painter and two saddlers."
      on.mount={@screen = element}
    ></canvas>
    if @has_gpu == false { <p>"This page needs WebGPU."</p> }
  </main>
}
