// Draws a whole frame, from the floor up.
import browser
import graphics
import shading { Camera2d, black }
import ../world/target { Target }
import ../world/world { World }
import ./banks
import ./bystanders
import ./daylight { Daylight }
import ./furniture
import ./horses
import ./room
import ./shapes { Shape }
import ./splashes
import ./track
import ./wall
import ./workers

pub fn draw(world: World, pointed: Target, canvas: HTMLCanvasElement, camera: Camera2d) {
  frame = graphics.Frame.new(canvas)
  pixel_size = camera.size.y / F32(frame.height)
  (line, puppets, spilled) = (world.workshop.line, world.troop.puppets, world.spills.splashes)
  light = Daylight.at(world.time())
  under_paint = furniture.rugs() + track.track(line)
  under_horses = hangings(world, light)
    + bystanders.paw_prints(world.cat.prints)
    + banks.floors(world.workshop, pointed)
    + furniture.standing(world.workshop.spare_timber())
    + furniture.lanterns(light)
    + people(world)
    + puppets.flat_map(horses.underfoot)
  over_horses = banks.knobs(world.workshop, pointed)
    + puppets.flat_map(horses.protest)
    + splashes.drops(spilled)
    + workers.spray(line.painter, world.crew, world.time())
    + workers.chips(world.crew, world.time())

  frame.render_to_screen(black, (edit pass) => {
    pass.camera = camera
    pass.fill(pixel => room.backdrop(pixel.position_2d()))
    shapes.draw(edit pass, under_paint, pixel_size)
    splashes.draw(edit pass, spilled, pixel_size)
    shapes.draw(edit pass, under_horses, pixel_size)
    horses.draw(edit pass, puppets.map(puppet => horses.figure(puppet, world.time())), pixel_size)
    shapes.draw(edit pass, over_horses, pixel_size)
    pass.fill_with_alpha(:multiply, pixel => light.shade(pixel.position_2d()).opaque())
    pass.fill_with_alpha(:add, pixel => light.beams(pixel.position_2d()).opaque())
  })
}

fn hangings(world: World, light: Daylight) -> List<Shape> {
  wall.windows(light)
    + wall.paint_shelf()
    + wall.flags(world.bunting, world.time())
    + wall.rosettes(world.workshop.ledger)
}

fn people(world: World) -> List<Shape> {
  (line, crew, time) = (world.workshop.line, world.crew, world.time())
  workers.carver(crew, time)
    + workers.painter(line.painter, crew, time)
    + bystanders.tabby(world.cat, time)
    + bystanders.apprentice(world.apprentice, time)
    + workers.saddlers(line.saddlers, crew, time)
}
