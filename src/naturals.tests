test "a power has a root, and its neighbors have none" (limbs: [u64; 2], extra_degree: u8) {
  root = Nat.from_limbs(limbs).add(nat(3))
  degree = 2 + Int(extra_degree) % 9
  n = root.pow(degree)
  expect exact_root(n, degree) == root
  expect exact_root(n.add(one), degree) is none
  expect exact_root(difference(n, one), degree) is none
}

test "a small remainder agrees with long division" (limbs: List<u64>, below_divisor: u32) {
  n = Nat.from_limbs(limbs)
  divisor = Int(below_divisor) + 1
  expect nat(small_remainder(n, divisor)) == remainder(n, nat(divisor))
}

test "a run of bits agrees with a shift" (limbs: List<u64>, start: u8, width: u8) {
  n = Nat.from_limbs(limbs)
  expect nat(bits_at(limbs, start, width % 63)) == n.shr(start).low_bits(width % 63)
}

test "the two gcds agree" (common: List<u64>, left: List<u64>, right: List<u64>) {
  a = Nat.from_limbs(left).mul(Nat.from_limbs(common.first_items(3)))
  b = Nat.from_limbs(right).mul(Nat.from_limbs(common.first_items(3)))
  expect proved_gcd(a, b) == a.gcd(b)
}

test "a root of any degree is exact, and is rounded down just below a power" (
  limbs: List<u64>,
  low: u8,
  below_degree: u8,
) {
  root = Nat.from_limbs(limbs.first_items(3)).add(nat(Int(low) + 1))
  degree = Int(below_degree) + 1
  n = root.pow(degree)
  expect exact_root(n, degree) == root
  expect floor_root(difference(n, one), degree) == difference(root, one)
}

test "every copy of a divisor is taken out" (limbs: [u64; 2], other: u64, times: u8) {
  divisor = Nat.from_limbs(limbs).add(nat(2))
  rest = Nat.from_u64(other).mul(divisor).add(one)
  expect divide_out(rest.mul(divisor.pow(times)), divisor) == (Int(times), rest)
}
