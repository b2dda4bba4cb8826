fn camera_for(width: F32, height: F32) -> Camera {
  var camera = Camera()
  camera.resize(vec2(width, height))
  camera
}

fn is_near(first: Vec2, second: Vec2) -> Bool { (first - second).length() < 0.01 }

test "a wide window shows the whole workshop, and a phone its full height" {
  expect is_near(camera_for(1520, 888).to_world(vec2(1520, 888)), vec2(38, 22.2))
  expect is_near(camera_for(390, 666).shown().size, vec2(13, 22.2))
}

test "what's under the pointer stays under it in a zoom, and follows it in a drag" {
  var camera = camera_for(1520, 888)
  camera.follow(Motion { x: 400.0, y: 400.0, scale: 2.0 })
  expect is_near(camera.to_window(vec2(10, 10)), vec2(400, 400)) and camera.scale() == 80
  camera.follow(Motion { x: 350.0, y: 430.0, dx: -50.0, dy: 30.0 })
  expect is_near(camera.to_window(vec2(10, 10)), vec2(350, 430))
}

test "the workshop can't be lost" (moves: List<(i16, i16, u8)>) {
  var camera = camera_for(1520, 888)
  for (dx, dy, scale) in moves {
    camera.follow(Motion { x: 9.0, y: 9.0, dx: F64(dx), dy: F64(dy), scale: F64(scale) / 20.0 })
    Camera2d { top_left, size } = camera.shown()
    expect min(top_left.x, top_left.y) > -0.01 and size.x > 10
    expect top_left.x + size.x < 38.01 and top_left.y + size.y < 22.21
  }
}

test "the plans' view has every stall and knob of both banks, wherever the player was looking" (
  width: u16,
  height: u16,
  dx: i16,
) {
  var camera = camera_for(F32(width), F32(height))
  camera.follow(Motion { x: 9.0, y: 9.0, dx: F64(dx), scale: 4.0 })
  Camera2d { top_left, size } = camera.on_banks().shown()

  // These are the corners of the painter's bank and of the saddlers', with their knobs.
  expect top_left.x < 9.6 and top_left.y < 4.9
  expect top_left.x + size.x > 28.4 and top_left.y + size.y > 18.2
}
