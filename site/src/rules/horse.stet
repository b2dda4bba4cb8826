// A wooden horse, and the order that it's made to.

// These are in their order round the painter's color wheel.
pub type Color = cherry | buttercup | fern | cornflower | plum | snow

// An elaborate horse takes a plume, a jeweled cloth and a great deal of the saddlers' patience.
pub type Tack = plain | elaborate

// What a shop cares about in a horse, and so what its bank sorts by.
pub type Kind = color(Color) | tack(Tack)

// How many times a horse at the front of its lane will let another go first.
pub type Patience = Int where 1 <= it <= 40

// Horses are numbered as they're carved, and so are herds. A horse with no coat is bare wood.
pub type Horse {
  pub readonly serial: Int,
  pub readonly herd: Int,
  pub readonly ordered: Color,
  pub readonly tack: Tack,
  pub readonly patience: Patience,
  pub readonly coat: Color? = none,
  pub readonly is_saddled: Bool = false,
}
  // No horse ever wears any color but the one that was ordered for it.
  claim @coat is none or @coat == @ordered

pub fn Horse.new(serial: Int, herd: Int, ordered: Color, tack: Tack, patience: Patience) -> Horse {
  Horse { serial, herd, ordered, tack, patience }
}

// The horse gets whatever is in the gun, so the painter has to prove that it's the right color.
pub fn Horse.spray(edit self, gun: Color) {
  proved require gun == @ordered
  claim self == Horse { ..old self, coat: gun }

  @coat = gun
}

pub fn Horse.saddle(edit self) {
  claim self == Horse { ..old self, is_saddled: true }

  @is_saddled = true
}

// Whether these are one horse, whatever has been done to it in between.
pub spec fn Horse.is_same(self, other: Horse) -> Bool {
  (@serial, @herd, @ordered, @tack, @patience)
    == (other.serial, other.herd, other.ordered, other.tack, other.patience)
}

pub spec fn Horse.times_in(self, horses: [Horse]) -> Int { horses.count(other => @is_same(other)) }

pub spec fn Horse.times_at(self, bench: Horse?) -> Int {
  Int(bench is some(other) and @is_same(other))
}

pub fn Horse.is_of(self, kind: Kind) -> Bool {
  claim result == (kind == :color(@ordered) or kind == :tack(@tack))

  match kind {
    :color(color) => @ordered == color
    :tack(tack) => @tack == tack
  }
}

// How far round the wheel this horse is from that kind, which is 0 if it's of that kind.
pub fn Horse.steps_after(self, kind: Kind) -> Int {
  claim 0 <= result < 6 and (result == 0) == @is_of(kind)
  claim if kind is :color(color) { (Int(color) + result) % 6 == Int(@ordered) }

  match kind {
    :color(color) => (Int(@ordered) - Int(color)).floor_mod(Color.all.size)
    :tack(tack) => if @tack == tack { 0 } else { 1 }
  }
}
