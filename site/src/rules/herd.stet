// The herds that are ordered, and the carver who turns them out in no particular order.
import random
import ./horse { Color, Horse, Patience }

pub const herd_size = 48

// A shop earns its first rosette for a breed with no more washes, or teas, than these goals.
pub table Breed | title: Str        | patience: Patience | wash_goal: Int | tea_goal: Int {
  fair          | "Village fair"    | 24                 | 8              | 1
  nursery       | "Nursery"         | 20                 | 12             | 1
  circus        | "Restless circus" | 8                  | 14             | 1
  strays        | "Snow and strays" | 12                 | 10             | 0
  royal         | "Royal parade"    | 36                 | 6              | 3
  rainbow       | "Rainbow"         | 24                 | 15             | 1
}

pub data Batch { color: Color, plain: Int, elaborate: Int }

fn batch(color: Color, plain: Int, elaborate: Int) -> Batch { Batch { color, plain, elaborate } }

// Elaborate tack mostly goes with certain colors. That's why the painter's long runs are hard on
// the saddlers.
pub fn Breed.batches(self) -> List<Batch> {
  match self {
    :fair => [batch(:cherry, 0, 16), batch(:cornflower, 15, 1), batch(:buttercup, 8, 8)]
    :nursery => [
      batch(:snow, 12, 0), batch(:buttercup, 12, 0), batch(:fern, 2, 10), batch(:cornflower, 0, 12),
    ]
    :circus => [
      batch(:cherry, 0, 14), batch(:buttercup, 0, 14), batch(:fern, 10, 0), batch(:plum, 9, 1),
    ]
    :strays => [batch(:snow, 26, 10), batch(:cherry, 0, 4), batch(:fern, 0, 4), batch(:plum, 0, 4)]
    :royal => [batch(:plum, 0, 18), batch(:cornflower, 0, 13), batch(:snow, 17, 0)]
    :rainbow => Color.all.map(color => if color is :cherry | :plum | :snow {
      batch(color, 0, 8)
    } else {
      batch(color, 8, 0)
    })
  }
}

pub fn Breed.next(self) -> Breed { Breed.all[(Int(self) + 1) % Breed.all.size] }

// The horses of the herd with this number, in the order that they're carved.
pub fn Breed.carve(self, herd: Int, edit dice: random.Rng) -> List<Horse> {
  claim result.size == herd_size
  claim every k, horse in result { horse.serial == herd * herd_size + k and horse.herd == herd }
  claim every horse in result {
    horse.patience == @patience and horse.coat is none and not horse.is_saddled
  }

  var orders = @batches().flat_map(
    batch => List.filled_by(batch.plain + batch.elaborate, k => (batch.color, k < batch.plain))
  )
  dice.shuffle(edit orders)
  List.filled_by(orders.size, k => {
    (color, is_plain) = orders[k]
    Horse(herd * herd_size + k, herd, color, if is_plain { :plain } else { :elaborate }, @patience)
  })
}
