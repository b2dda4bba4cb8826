// Draws a whole frame, from the floor up.
import browser
import graphics
import shading { Camera2d, black }
import ../world/world { World }
import ./horses
import ./room
import ./shapes
import ./splashes
import ./track

pub fn draw(world: World, canvas: HTMLCanvasElement, camera: Camera2d) {
  frame = graphics.Frame.new(canvas)
  pixel_size = camera.size.y / F32(frame.height)
  (line, puppets, spilled) = (world.workshop.line, world.troop.puppets, world.spills.splashes)
  under_paint = track.track(line)
  under_horses = track.banks(line) + puppets.flat_map(horses.underfoot)
  over_horses = splashes.drops(spilled)

  frame.render_to_screen(black, (edit pass) => {
    pass.camera = camera
    pass.fill(pixel => room.backdrop(pixel.position_2d()))
    shapes.draw(edit pass, under_paint, pixel_size)
    splashes.draw(edit pass, spilled, pixel_size)
    shapes.draw(edit pass, under_horses, pixel_size)
    horses.draw(edit pass, puppets.map(puppet => horses.figure(puppet, world.time())), pixel_size)
    shapes.draw(edit pass, over_horses, pixel_size)
  })
}
