// A holding lane. Horses join at the back and leave from the front, and nothing else moves them.
import ./horse { Horse, Kind }

pub const max_stalls = 8

pub type Stalls = Int where 0 <= it <= max_stalls

// A lane with no stalls hasn't been built. One that has been shortened keeps the horses that were
// in it, and takes no more until they fit. `patience` is what the front horse has left.
pub type Lane {
  pub readonly stalls: Stalls,
  pub readonly horses: List<Horse> = [],
  pub readonly patience: Int = 1,
}
  claim @horses.size <= max_stalls
  claim if @horses.is_empty() { @patience >= 0 }
  // A horse never joins a lane that has no stall for it.
  claim every method { @horses.size <= max(old @horses.size, @stalls) }

pub fn Lane.new(stalls: Stalls) -> Lane { Lane { stalls } }

pub fn Lane.has_room(self) -> Bool { @horses.size < @stalls }

pub fn Lane.is_overdue(self) -> Bool {
  claim result == (@horses.size > 0 and @patience < 1)

  not @horses.is_empty() and @patience <= 0
}

pub fn Lane.starts_with(self, kind: Kind) -> Bool {
  @horses.first() is some(horse) and horse.is_of(kind)
}

pub fn Lane.ends_with(self, kind: Kind) -> Bool {
  @horses.last() is some(horse) and horse.is_of(kind)
}

pub fn Lane.join(edit self, horse: Horse) {
  proved require @has_room()
  claim @horses == old @horses + [horse]
  claim @patience == (if @horses.size == 1 { horse.patience } else { old @patience })

  if @horses.is_empty() { @patience = horse.patience }
  @horses.push(horse)
}

pub fn Lane.leave(edit self) -> Horse {
  proved require not @horses.is_empty()
  claim old @horses == [result] + @horses
  claim @horses.is_empty() or @patience == @horses[0].patience

  @patience = @horses.get(1)?.patience else 1
  @horses.remove(0)
}

// Another lane's horse has gone first.
pub fn Lane.pass_over(edit self) {
  claim @horses == old @horses

  if not @horses.is_empty() { @patience -= 1 }
}

// Makes the front horse overdue at once.
pub fn Lane.hurry(edit self) {
  claim @horses == old @horses
  claim @patience <= 0 and @patience <= old @patience

  @patience = min(@patience, 0)
}

pub fn Lane.resize(edit self, stalls: Stalls) {
  claim @horses == old @horses and @patience == old @patience

  @stalls = stalls
}
