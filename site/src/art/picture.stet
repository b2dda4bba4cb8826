// Draws a whole frame, from the floor up.
import browser
import graphics
import shading { Camera2d, black }
import ../rules/workshop { Workshop }
import ./room
import ./shapes
import ./track

pub fn draw(workshop: Workshop, canvas: HTMLCanvasElement, camera: Camera2d) {
  frame = graphics.Frame.new(canvas)
  pixel_size = camera.size.y / F32(frame.height)
  frame.render_to_screen(black, (edit pass) => {
    pass.camera = camera
    pass.fill(pixel => room.backdrop(pixel.position_2d()))
    shapes.draw(edit pass, track.track(workshop.line), pixel_size)
  })
}
