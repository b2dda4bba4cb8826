import ./horse { Color, Horse, Patience, Tack }

pub fn bare(
  serial: Int,
  color: Color = :cherry,
  tack: Tack = :plain,
  patience: Patience = 12,
) -> Horse {
  Horse(serial, 0, color, tack, patience)
}
