// What makes each plank, dapple and splash different from the next, and the same in every frame.
import shading { random }

// A number from 0 to 1 that's fixed for each cell of a grid.
pub fn luck(column: F32, row: F32) -> F32 {
  random(column.to_int_clamped(-9999, 9999) * 1009 + row.to_int_clamped(-499, 499))
}
