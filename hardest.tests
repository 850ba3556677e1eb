test "hardness goes by pt, with NaN lowest, and then by the earlier position" {
  rising = [F32.nan(), 0.0, F32.from_bits(1), 1.0, 1.0000001, F32.max_value(), F32.infinity()]
  last = positions - 1
  for at, pt in rising {
    expect hardness(pt, last) < hardness(pt, 1) < hardness(pt, 0) < exempt
    if at > 0 { expect hardness(rising[at - 1], 0) < hardness(pt, last) }
  }
}

test "a threshold has just that many hardnesses below it, or else all" (pts: List<F32>) {
  hardnesses = List.filled_by(pts.size, particle => hardness(pts[particle].abs(), particle))
  for count in 1..pts.size + 2 {
    least = threshold(hardnesses, count)
    expect hardnesses.count(own => own < least) == min(count, pts.size)
  }
}

fn staying(px: [F32], removable: [Bool], excess: Int) -> List<Int> {
  var stays = List.filled(px.size, false)
  flag_hardest(px, List.filled(px.size, F32(0)), removable, excess, edit stays)
  List.filled_by(px.size, particle => particle).filter(particle => stays[particle])
}

test staying {
  [3.0, -4.0, 2.0], [true, true, true], 1   => [0, 1]
  [3.0, -4.0, 2.0], [true, true, true], 2   => [1]
  [3.0, -4.0, 2.0], [true, true, true], 3   => []
  [7.0, 7.0, -7.0], [true, true, true], 2   => [0]
  [3.0, -4.0, 2.0], [true, true, false], 1  => [1, 2]
  [3.0, -4.0, 2.0], [false, true, false], 3 => [0, 2]
}
