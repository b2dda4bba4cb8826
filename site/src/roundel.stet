// The colors' marks, as the page shows them outside the picture.
import ./art/marks
import ./art/palette
import ./rules/horse { Color, Horse }
import ./words

// A color's mark, in a ring of its paint.
pub view Roundel(color: Color) {
  <svg viewBox="-1.7 -1.7 3.4 3.4" role="img" aria-label={marks.of(color).name}>
    <Ring color={color}/>
  </svg>
}

// A horse's order: its head in the color, over that color's roundel, and a plume if it's elaborate.
pub view Token(horse: Horse) {
  (red, green, blue) = levels(horse.ordered)

  <svg viewBox="-1.8 -4.9 3.6 6.6" role="img" aria-label={words.ticket(horse)}>
    if horse.tack == :elaborate {
      <path
        class="plume"
        d="M-.1-3.1Q-1.9-3.5-1.5-4.4Q-.8-4.4-.5-3.9Q-.7-4.6-.1-4.9Q.5-4.6.3-3.9Q.6-4.4 1.3-4.4Q1.6-3.5-.1-3.1"
      />
    }
    <path
      d="M-1.5-.4Q-1.5-2.3-.6-2.9L-.5-3.4L0-3L.6-2.9L1.7-2L1.4-1.5L.6-1.8L1.3-.6Z"
      fill="rgb({red} {green} {blue})"
    />
    <circle class="eye" cx="0.35" cy="-2.45" r="0.15"/>
    <Ring color={horse.ordered}/>
  </svg>
}

view Ring(color: Color) {
  (red, green, blue) = levels(color)
  corners = marks.of(color).outline()

  <circle class="ring" r="1.52" stroke="rgb({red} {green} {blue})"/>
  <polygon points={corners.map(at => "{at.x.to_fixed(2)},{at.y.to_fixed(2)}").join(" ")}/>
}

fn levels(color: Color) -> (F32, F32, F32) {
  paint = palette.paint(color).to_srgb() * 255
  (paint.r.round(), paint.g.round(), paint.b.round())
}
