import random { Rng }
import ./comparisons { passes }
import ./selections { Condition, Quantity }

test "pseudorapidity is -ln tan(theta / 2)" {
  for degrees in [0.01, 1.0, 10.0, 45.0, 89.0, 91.0, 135.0, 179.9] {
    theta = degrees.to_radians()
    eta = F32((theta / 2.0).tan().ln().abs())
    narrow = Condition.all_of([:at_least(:abs_eta, eta - 1e-5), :at_most(:abs_eta, eta + 1e-5)])
    expect passes(narrow, F32(3.0 * theta.sin()), F32(4.0 * theta.sin()), F32(5.0 * theta.cos()))
  }
}

test "pseudorapidity is infinite along the beam, and undefined at rest" {
  expect not passes(:at_most(:abs_eta, 999.0), 0.0, 0.0, 6500.0)
  expect passes(:at_least(:abs_eta, 999.0), 0.0, 0.0, -6500.0)
  expect passes(:at_most(:abs_eta, F32.infinity()), 0.0, 0.0, 6500.0)
  expect not passes(:any_of([:at_most(:abs_eta, 2.5), :at_least(:abs_eta, 2.5)]), 0.0, 0.0, 0.0)
}

test "very large and very small momenta are measured like any others" {
  expect passes(:at_most(:pt, 1e21), 2e19, 0.0, 0.0)
  expect passes(:at_least(:pt, 1e-24), 2e-23, 0.0, 0.0)

  // Their pseudorapidities are 7.6, 0.88 and 90.5.
  expect not passes(:at_most(:abs_eta, 2.5), 2e19, 0.0, 2e22)
  expect passes(:at_most(:abs_eta, 2.5), 2e-23, 0.0, 2e-23)
  expect passes(:at_most(:abs_eta, 100.0), 1e-18, 0.0, 1e21)
}

// Any finite float, with each exponent as likely as the next.
fn any_float(edit rng: Rng) -> F32 {
  size = F32.from_bits(u32(rng.below(F32.infinity().bits())))
  if rng.chance(0.5) { size } else { -size }
}

// The model and the plain version share the package's formulas, so this uses the library's.
test "a limit that's clear of the true pt or abs_eta is judged rightly, at any scale" (seed: u64) {
  var rng = random.new(seed)
  for _ in 0..10 {
    px = any_float(edit rng)
    [py, pz] = List.filled_by(2, _ => {
      [0.0, px * F32(rng.float()), any_float(edit rng)][rng.below(3)]
    }) else panic("there are two")

    true_pt = F64(px).hypot(F64(py))
    true_eta = (F64(pz).abs() / true_pt).asinh()

    // pt is rounded to 32 bits, as the other quantities are.
    for (quantity, value) in [(Quantity.pt, F64(F32(true_pt))), (Quantity.abs_eta, true_eta)] {
      for limit in [F32(value * 0.99999), F32(value * 1.00001), any_float(edit rng)] {
        if not (F64(limit) < value * 0.999999 or F64(limit) > value * 1.000001) { continue }
        expect passes(:at_least(quantity, limit), px, py, pz) == (value > F64(limit))
        expect passes(:at_most(quantity, limit), px, py, pz) == (value < F64(limit))
      }
    }
  }
}
