// Books with figures that would take a test too long to earn.
pub fn with_figures(money: Size, tally: Tally) -> Books {
  Books { money, tallies: Map.of(Good.all, good => (good, tally)) }
}
