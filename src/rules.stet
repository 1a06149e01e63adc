// The terms in which the shop's claims are written. None of this is shared with the code that they
// check, so that one slip can't change both.
part of shop

// What the job that ends on this machine has earned, going by the machine's real parts as it ends.
spec fn owed(before: Shop, after: Shop, tool: Tool) -> Int {
  :for_sale(good) = before.station(tool).machine.ending_job() else return 0
  real = after.station(tool).machine.real_parts()
  if real.screw.error + real.bearing.error <= good.tolerance { good.price } else { 0 }
}

spec fn leaves_others(before: Shop, after: Shop, tool: Tool) -> Bool {
  every other: Tool {
    other == tool or identical(after.station(other), before.station(other))
  }
}
