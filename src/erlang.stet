// What a detour costs a link's direct callers, and the reserve that follows from it.
//
// Let B(n) be Erlang's B formula: the share of a load that n circuits turn away. If a link has C
// circuits and `busy` are in use, one more session crowds out B(C) / B(busy) later direct sessions
// on average. That is the circuit's price. It assumes that callers arrive independently, and that
// the added session lasts about as long as theirs.

// A detour saves one session and takes a circuit on two links, so each may cost up to half of one.
const max_price = 0.5

// Returns the price of a circuit for each number of busy ones, from 0 up to `circuits` - 1. The
// load is in erlangs: arrivals per second, times the mean session length in seconds.
pub fn prices(load: F64, circuits: Size) -> List<F64> {
  // On a large, quiet link B(n) is too small for a float, so this multiplies B(n + 1) / B(n).
  var ratios = List<F64>(), blocking = 1.0
  for n in 1..=circuits {
    ratio = load / (F64(n) + load * blocking)
    ratios.push(ratio)
    blocking *= ratio
  }

  for busy in reverse 1..circuits { ratios[busy - 1] *= ratios[busy] }
  ratios
}

// Prices rise as a link fills, so the circuits that are too dear for a detour are its last ones.
pub fn reserve(load: F64, circuits: Size) -> Size {
  // No price is above load / circuits, so a large backbone's quiet links take no work.
  if load <= max_price * F64(circuits) { return 0 }
  prices(load, circuits).count(price => price > max_price)
}
