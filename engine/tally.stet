// Adds up the numbers of a season, for its standings and its report.

pub fn total(so_far: Size, more: Size) -> Size {
  Size.of(so_far + more) else panic("no season is played for 2^56 ticks")
}
