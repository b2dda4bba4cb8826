// The colors of the horses' paint, and of everything else in the workshop.
import shading { Rgb, srgb }
import ../rules/horse { Color }

pub const ink: Rgb = srgb(0x2e1c18)
pub const cream: Rgb = srgb(0xfff3d9)
pub const pine: Rgb = srgb(0xe9c48d)
pub const oak: Rgb = srgb(0xa9713f)
pub const walnut: Rgb = srgb(0x5f3b27)
pub const gold: Rgb = srgb(0xffc93c)
pub const brass: Rgb = srgb(0xc9963a)
pub const tin: Rgb = srgb(0x9fb0b8)
pub const iron: Rgb = srgb(0x3a3a44)
pub const leather: Rgb = srgb(0x8a4a25)
pub const velvet: Rgb = srgb(0x8e1638)
pub const teal: Rgb = srgb(0x2c6a6c)
pub const water: Rgb = srgb(0xbfe6f2)
pub const skin: Rgb = srgb(0xf2bd96)
pub const blush: Rgb = srgb(0xe8806f)
pub const ginger: Rgb = srgb(0xe08a35)
pub const alarm: Rgb = srgb(0xff5a2b)

// These are in the order of the Color type.
const paints: [Rgb; 6] = [
  srgb(0xe5333f), srgb(0xffc629), srgb(0x35b15a), srgb(0x3585ee), srgb(0x9d4fd0), srgb(0xf7f8ff),
]

pub fn paint(color: Color) -> Rgb { paints[Int(color)] }
