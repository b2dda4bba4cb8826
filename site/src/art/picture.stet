// Draws a whole frame, from the floor up.
import browser
import graphics
import shading { Camera2d, black }
import ../world/target { Target }
import ../world/world { World }
import ./badges
import ./banks
import ./bystanders
import ./daylight { Daylight }
import ./furniture
import ./horses
import ./room
import ./shapes { Shape }
import ./sparkle
import ./splashes
import ./track
import ./wagon
import ./wall
import ./workers

pub fn draw(world: World, pointed: Target, canvas: HTMLCanvasElement, camera: Camera2d) {
  frame = graphics.Frame.new(canvas)
  pixel_size = camera.size.y / F32(frame.height)
  light = Daylight.at(world.time())
  figures = world.troop.puppets.map(puppet => horses.figure(puppet, world.time()))
  worn = world.troop.puppets.map(puppet => horses.badge(puppet, world.time()))

  frame.render_to_screen(black, (edit pass) => {
    pass.camera = camera
    pass.fill(pixel => room.backdrop(pixel.position_2d()))
    shapes.draw(edit pass, furniture.rugs() + track.track(world.workshop.line), pixel_size)
    splashes.draw(edit pass, world.spills.splashes, pixel_size)
    shapes.draw(edit pass, behind_horses(world, pointed, light), pixel_size)
    horses.draw(edit pass, figures, pixel_size)

    // The badges go on after all of the horses, so that no head or plume can hide one.
    badges.draw(edit pass, wall.pot_badges() + worn, pixel_size)
    shapes.draw(edit pass, before_horses(world, pointed, light), pixel_size)
    pass.fill_with_alpha(:multiply, pixel => light.shade(pixel.position_2d()).opaque())
    pass.fill_with_alpha(:add, pixel => light.beams(pixel.position_2d()).opaque())
  })
}

fn behind_horses(world: World, pointed: Target, light: Daylight) -> List<Shape> {
  hangings(world, light)
    + bystanders.paw_prints(world.cat.prints)
    + banks.floors(world.workshop, pointed)
    + furniture.standing(world.workshop.spare_timber())
    + furniture.lanterns(light)
    + wagon.doorway()
    + people(world)
    + wall.paint_shelf()  // The painter's hose goes behind the pots, to leave their marks clear.
    + world.troop.puppets.flat_map(horses.underfoot)
}

fn before_horses(world: World, pointed: Target, light: Daylight) -> List<Shape> {
  var drawn = banks.knobs(world.workshop, pointed)
    + wagon.side()
    + world.troop.puppets.flat_map(horses.protest)
    + bystanders.apprentice(world.apprentice, world.time())
    + splashes.drops(world.spills.splashes)
    + workers.spray(world.workshop.line.painter, world.crew, world.time())
    + workers.chips(world.crew, world.time())
    + sparkle.fireflies(light, world.time())
  for shop, age in world.cheers { drawn.append(sparkle.confetti(shop, age)) }
  if world.since_win is some(age) { drawn.append(sparkle.celebration(age)) }
  drawn
}

fn hangings(world: World, light: Daylight) -> List<Shape> {
  // In a commission, one shop's goal isn't enough for a rosette.
  rosettes = if world.workshop.job is :day { wall.rosettes(world.workshop.ledger) } else { [] }
  wall.windows(light) + wall.flags(world.bunting, world.time()) + rosettes
}

fn people(world: World) -> List<Shape> {
  (line, crew, time) = (world.workshop.line, world.crew, world.time())
  workers.carver(crew, time)
    + workers.painter(line.painter, crew, time)
    + bystanders.tabby(world.cat, time)
    + workers.saddlers(line.saddlers, crew, time)
}
