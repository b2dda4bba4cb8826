// The words in the picture. They're the page's own text, laid over the canvas and moved with it.
import shading { Vec2, vec2 }
import ./camera { Camera }
import ./hand
import ./rules/bank { Shop }
import ./session
import ./words
import ./world/layout

// The signs are laid out at this many pixels to one of the world's units, and then scaled.
const unit: F32 = 40

// The board hangs between the window and the paint shelf. At any less than this scale, its hint is
// under 12 pixels high.
const board_left: F32 = 6.9
const board_right: F32 = 23.5
const legible_scale: F32 = 33.2

pub view Signs() {
  live notice = notice_room(session.lens)
  live washes = session.scene.workshop.line.painter.washes
  live teas = session.scene.workshop.line.saddlers.teas
  live painter_says =
    words.painter_says(session.scene.workshop.line.painter, session.scene.bunting.run())
  live saddlers_say = words.saddlers_say(session.scene.workshop.line)

  if @notice is some(room) {
    <div
      class="notice"
      style.width="{room.x}px"
      style.min-height="{room.y}px"
      style.margin-bottom="{-room.y}px"
    >
      <Board/>
    </div>
  }
  <Layer>
    if @notice is none { <Sign at={vec2(15.2, 2.15)}><Board/></Sign> }
    <Sign at={vec2(31.1, 2.2)}><p class="slate washes">{words.stops(:painter, @washes)}</p></Sign>
    <Sign at={vec2(6.6, 17)}><p class="slate teas">{words.stops(:saddlers, @teas)}</p></Sign>
    <Sign at={vec2(4.7, 9.35)}><BankSign shop={:painter}/></Sign>
    <Sign at={vec2(31, 16.9)}><BankSign shop={:saddlers}/></Sign>
    if @painter_says is some(speech) {
      <Sign at={vec2(28.5, 4.1)}><p class="speech painter">{speech}</p></Sign>
    }
    if @saddlers_say is some(speech) {
      <Sign at={vec2(9.4, 10.9)}><p class="speech saddlers">{speech}</p></Sign>
    }
  </Layer>
  <Layer is_on_top={true}><Ticket/></Layer>
}

view Layer(children: view(), is_on_top: Bool = false) {
  live origin = session.lens.to_window(vec2(0, 0))
  live scale = session.lens.scale() / unit

  <div
    class="signs"
    class.on-top={is_on_top}
    style.transform="translate({@origin.x}px, {@origin.y}px) scale({@scale})"
  >
    children()
  </div>
}

// If the first screen would cut the board off or make it too small, it's shown as a notice until
// the player looks around. This is the notice's room, in pixels from the picture's top left corner.
fn notice_room(lens: Camera) -> Vec2? {
  is_legible = lens.scale() >= legible_scale and lens.shown().top_left.x <= board_left
  if is_legible or lens.has_moved() { return none }

  // A phone on its side has a low wall, but room to the left of the workshop.
  wall = lens.to_window(vec2(board_right, layout.wall_bottom))
  margin = lens.to_window(vec2(0, layout.size.y))
  is_low = wall.y < 70
  if is_low and margin.x >= 150 and margin.y >= 120 { return margin }

  // It only goes in front of the shelf for the width that its hint needs: in two lines on a low
  // wall, or else in three.
  vec2(max(wall.x, if is_low { 265 } else { 200 }), wall.y)
}

view Board() {
  <hgroup class="board">
    <h1>"Runs of Dappled Horses"</h1>
    <p>"Tap a + to build a lane, or drag its brass knob. Long runs save the painter a wash."</p>
  </hgroup>
}

view Sign(at: Vec2, children: view()) {
  <div class="sign" style.left="{at.x * unit}px" style.top="{at.y * unit}px">children()</div>
}

view BankSign(shop: Shop) {
  live latest = session.scene.choices.get(shop)
  live has_ended = session.scene.workshop.outcome() is not none

  <div class="stencil {shop.name}">
    <h2>{words.bank_name(shop)}</h2>
    if not @has_ended and @latest is some((reason, horse)) {
      <p>{words.choice(shop, reason, horse)}</p>
    }
  </div>
}

// The order for the horse that's under the pointer.
view Ticket() {
  live pointed =
    session.scene.troop.puppets.first_where(puppet => hand.pointed == :horse(puppet.horse.serial))

  puppet = @pointed else return

  <Sign at={puppet.place() - vec2(0, 2)}><p class="ticket">{words.ticket(puppet.horse)}</p></Sign>
}
