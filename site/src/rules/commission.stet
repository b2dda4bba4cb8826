// The commissions: puzzles with fixed horses, tight timber and an end.
import ./bank { Shop }
import ./herd { Breed, herd_size }
import ./horse { Color, Horse }

// Each has the title and the patience of its breed.
pub table Commission | breed: Breed | timber: Int | most_washes: Int | most_teas: Int {
  strays             | :strays      | 16          | 11               | 1
  fair               | :fair        | 14          | 10               | 1
  royal              | :royal       | 32          | 6                | 0
  circus             | :circus      | 22          | 14               | 0
  rainbow            | :rainbow     | 28          | 13               | 0
  nursery            | :nursery     | 20          | 10               | 1
}

// These are in the order of the Color type.
const color_letters = "rygbpw"

// A letter is a horse's color, and a capital is an elaborate one.
table letters(commission: Commission) -> Str {
  :strays  => "wWPWwwwwwWWwwRWwwGwPWRwRwwwwWwGWPWwWGwwRwwGwwPww"
  :fair    => "byYyRRRbRbybbybbRYbYbyRyRRRRBRYbYybbYRRybbYRbYRR"
  :royal   => "wPwPPwPPBwwwwBPwwPBPBBBwPPBwBBwwPBwPwPPBBBwPPPwP"
  :circus  => "pYpRRgRYYggppYRpgRYYYYggRRYpYYPpRYpRpRRYgggRYRgR"
  :rainbow => "bWygRggWyRWbbWygyRgRRPbPbbRWbgPPPyygWRRWWbPgyPPy"
  :nursery => "gGBGwywywGGyyBGywByBGByBywwwGwBGBGgGBwyByyBwyBww"
}

pub fn Commission.goal(self, shop: Shop) -> Int {
  if shop == :painter { @most_washes } else { @most_teas }
}

// Its horses, in the order that they're carved.
pub fn Commission.horses(self) -> List<Horse> {
  claim result.size == herd_size
  claim every k, horse in result {
    horse.serial == k and horse.herd == 0 and horse.patience == @breed.patience
  }

  (written, lower) = (letters(self), letters(self).lower_ascii())
  List.filled_by(herd_size, k => {
    color = Color.all[color_letters.find(lower[k]) else panic("no color has that letter")]
    Horse(k, 0, color, if written[k] == lower[k] { :plain } else { :elaborate }, @breed.patience)
  })
}

// Whether this is one of its horses, with that horse's number and order.
pub spec fn Commission.has(self, horse: Horse) -> Bool {
  0 <= horse.serial < herd_size and horse.is_same(@horses()[horse.serial])
}
