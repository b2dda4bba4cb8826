// The words in the picture. They're the page's own text, laid over the canvas and moved with it.
import shading { Vec2, vec2 }
import ./hand
import ./rules/bank { Shop }
import ./session
import ./words

// The signs are laid out at this many pixels to one of the world's units, and then scaled.
const unit: F32 = 40

pub view Signs() {
  live origin = session.lens.to_window(vec2(0, 0))
  live scale = session.lens.scale() / unit
  live washes = session.scene.workshop.line.painter.washes
  live teas = session.scene.workshop.line.saddlers.teas
  live painter_says =
    words.painter_says(session.scene.workshop.line.painter, session.scene.bunting.run())
  live saddlers_say = words.saddlers_say(session.scene.workshop.line)

  <div class="signs" style.transform="translate({@origin.x}px, {@origin.y}px) scale({@scale})">
    <Sign at={vec2(15.2, 2.15)}>
      <hgroup class="board">
        <h1>"Runs of Dappled Horses"</h1>
        <p>"Tap a + to build a lane, or drag its brass knob. Long runs save the painter a wash."</p>
      </hgroup>
    </Sign>
    <Sign at={vec2(31.1, 2.2)}><p class="slate washes">{words.stops(:painter, @washes)}</p></Sign>
    <Sign at={vec2(6.6, 17)}><p class="slate teas">{words.stops(:saddlers, @teas)}</p></Sign>
    <Sign at={vec2(4.7, 9.35)}><BankSign shop={:painter}/></Sign>
    <Sign at={vec2(31, 16.9)}><BankSign shop={:saddlers}/></Sign>
    if @painter_says is some(speech) {
      <Sign at={vec2(28.5, 4.1)}><p class="speech painter">{speech}</p></Sign>
    }
    if @saddlers_say is some(speech) {
      <Sign at={vec2(9.4, 10.9)}><p class="speech saddlers">{speech}</p></Sign>
    }
    <Ticket/>
  </div>
}

view Sign(at: Vec2, children: view()) {
  <div class="sign" style.left="{at.x * unit}px" style.top="{at.y * unit}px">children()</div>
}

view BankSign(shop: Shop) {
  live latest = session.scene.choices.get(shop)

  <div class="stencil {shop.name}">
    <h2>{words.bank_name(shop)}</h2>
    if @latest is some((reason, horse)) { <p>{words.choice(shop, reason, horse)}</p> }
  </div>
}

// The order for the horse that's under the pointer.
view Ticket() {
  live pointed =
    session.scene.troop.puppets.first_where(puppet => hand.pointed == :horse(puppet.horse.serial))

  puppet = @pointed else return

  <Sign at={puppet.place() - vec2(0, 2)}><p class="ticket">{words.ticket(puppet.horse)}</p></Sign>
}
