// Draws a whole frame, from the floor up.
import browser
import graphics
import shading { Camera2d, black }
import ../world/world { World }
import ./horses
import ./room
import ./shapes
import ./track

pub fn draw(world: World, canvas: HTMLCanvasElement, camera: Camera2d) {
  frame = graphics.Frame.new(canvas)
  pixel_size = camera.size.y / F32(frame.height)
  puppets = world.troop.puppets
  floor = track.track(world.workshop.line) + puppets.flat_map(horses.underfoot)
  frame.render_to_screen(black, (edit pass) => {
    pass.camera = camera
    pass.fill(pixel => room.backdrop(pixel.position_2d()))
    shapes.draw(edit pass, floor, pixel_size)
    horses.draw(edit pass, puppets.map(puppet => horses.figure(puppet, world.time())), pixel_size)
  })
}
