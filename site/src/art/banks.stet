// The banks' stalls, and the chalk marks and knobs by which they're built.
import shading { Rgb, Vec2, srgb, vec2 }
import ../rules/bank { Bank, LaneId, Shop, lane_count }
import ../rules/lane { max_stalls }
import ../rules/workshop { Workshop }
import ../world/layout
import ../world/target { Target }
import ./palette { alarm, brass, cream, gold, ink, oak, pine }
import ./shapes { Shape, box, disc, placed, stroke }

const felt: Rgb = srgb(0x33403f)

pub fn floors(workshop: Workshop, pointed: Target) -> List<Shape> {
  Shop.all.flat_map(shop => stalls(workshop.line.bank(shop))) + preview(workshop, pointed)
}

fn stall_place(shop: Shop, lane: LaneId, position: Int) -> Vec2 {
  layout.place(layout.stall(shop, position), lane)
}

// A stall that hasn't been built is chalked on the floor.
fn stalls(bank: Bank) -> List<Shape> {
  var drawn = List<Shape>()
  for lane in 0..lane_count {
    for position in 0..max_stalls {
      is_built = position < bank.lanes[lane].stalls
      drawn.append(
        placed(
          if is_built { stall() } else { chalk_marks() },
          stall_place(bank.shop, lane, position),
        )
      )
    }
  }

  drawn
}

fn stall() -> List<Shape> {
  [
    box(vec2(0, 0.1), layout.spacing, 1.05, ink).faded(0.3).blurred(0.08),
    box(vec2(0, 0.05), layout.spacing + 0.03, 1.04, oak, 0.07),
    box(vec2(0, -0.04), layout.spacing + 0.03, 0.94, pine * 0.8, 0.07),
    box(vec2(0, -0.04), layout.spacing - 0.17, 0.73, felt, 0.1),
  ]
}

fn chalk_marks() -> List<Shape> {
  [
    box(vec2(0, 0), layout.spacing - 0.16, 0.9, cream, 0.12).flat().faded(0.05),
    stroke(vec2(-0.12, 0), vec2(0.12, 0), 0.045, cream).flat().faded(0.3),
    stroke(vec2(0, -0.12), vec2(0, 0.12), 0.045, cream).flat().faded(0.3),
  ]
}

// The stalls that a press would build. Those that would be refused are red.
fn preview(workshop: Workshop, pointed: Target) -> List<Shape> {
  :plot(shop, lane, wanted) = pointed else return []
  built = workshop.line.bank(shop).lanes[lane].stalls
  List.filled_by(max(wanted - built, 0), k => {
    color = if k < workshop.spare_timber() and not workshop.is_started() { gold } else { alarm }
    box(stall_place(shop, lane, built + k), layout.spacing - 0.1, 0.96, color, 0.12).faded(0.5)
  })
}

pub fn knobs(workshop: Workshop, pointed: Target) -> List<Shape> {
  var drawn = List<Shape>()
  for shop in Shop.all {
    for lane, built in workshop.line.bank(shop).lanes {
      if built.stalls == 0 { continue }
      at = target.knob_place(shop, lane, built.stalls)
      drawn.push(
        if pointed == :knob(shop, lane) {
          disc(at, 0.38, cream)
        } else {
          disc(at, 0.27, brass * 1.4)
        }
      )
      drawn.push(box(at, 0.26, 0.07, ink))
    }
  }

  drawn
}
