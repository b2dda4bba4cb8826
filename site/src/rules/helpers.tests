import ./horse { Color, Horse, Tack }

pub fn bare(serial: Int, color: Color = :cherry, tack: Tack = :plain) -> Horse {
  Horse(serial, 0, color, tack)
}
