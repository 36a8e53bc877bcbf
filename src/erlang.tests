// Works the prices out from what they mean, without Erlang's formula. An added session crowds out
// a direct one if the others fill the rest of the link, and one more arrives, before it ends. So
// the chance of that follows from what happens next: an arrival, another's end, or its own end.
fn chances_of_crowding_out(load: F64, circuits: Size) -> List<F64> {
  var chances = List.filled(circuits, 0.0)
  chances.push(1.0)
  for _ in 0..2000 {
    for others in 0..circuits {
      after_an_end = if others == 0 { 0.0 } else { F64(others) * chances[others - 1] }
      chances[others] = (load * chances[others + 1] + after_an_end) / (load + F64(others) + 1.0)
    }
  }

  copy chances[..circuits]
}

test "a price is the chance of crowding out a direct session" {
  load = each(0.0, 0.3, 1.0, 2.5, 9.0, 20.0, 31.0, 500.0)
  circuits = each(1, 2, 3, 10, 24)
  expected = chances_of_crowding_out(load, circuits)
  for busy, price in prices(load, circuits) { expect (price - expected[busy]).abs() < 0.000_001 }

  // A detour that the reserve allows costs half a session at most, and any other costs more.
  kept = reserve(load, circuits)
  for busy, chance in expected { expect (busy < circuits - kept) == (chance <= 0.5) }
}

// On an empty link the price is Erlang's B itself, which is in published tables.
expect prices(10.0, 10)[0].to_fixed(4) == "0.2146"
expect prices(100.0, 100)[0].to_fixed(4) == "0.0757"

// A detour that crowds out just as much as it saves is allowed.
expect reserve(1.0, 1) == 0 and reserve(1.001, 1) == 1

test "the largest link has a reserve at any load" {
  expect reserve(each(0.0, 0.000_000_001, 1.0, 4000.0), 10_000) == 0
  expect reserve(1_000_000_000_000.0, 10_000) == 10_000
}

test "more load never means a smaller reserve" (circuits: u8, load: u16, more: u8) {
  expect reserve(F64(load) / 16.0, circuits) <= reserve((F64(load) + F64(more)) / 16.0, circuits)
}
