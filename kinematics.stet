// The formulas for `pt` and `abs_eta`. The beam runs along z.

// The momentum across the beam.
internal inline fn pt(px: F32, py: F32) -> F32 { F32((square(px) + square(py)).sqrt()) }

// The square of pz / pt, which rises with `abs_eta`. Comparing by it saves a logarithm and a square
// root for each particle.
internal inline fn squared_slope(px: F32, py: F32, pz: F32) -> F64 {
  square(pz) / (square(px) + square(py))
}

// The squared slope at a pseudorapidity, with the pseudorapidity's sign.
internal fn squared_slope_at(eta: F32) -> F64 {
  // The square overflows near 355, but a particle along the beam is beyond every finite limit.
  slope = F64(eta).sinh()
  if eta.is_finite() { min(slope * slope.abs(), F64.max_value()) } else { F64(eta) }
}

// In 32 bits, this would overflow above 2e19, and lose digits below 1e-19.
inline fn square(momentum: F32) -> F64 { F64(momentum) * F64(momentum) }
