fn round_trip(moduli: Moduli, number: Nat) -> Nat {
  moduli.restore(moduli.primes.map(prime => {
    Int(divide(number, nat(prime)).remainder.to_u64() else panic("a prime is small"))
  }))
}

expect Moduli.for_bits(0).primes == [65_521]
expect Moduli.for_bits(16).primes == [65_521, 65_519]
expect Moduli.below(1 << 32, 40).primes == [4_294_967_291, 4_294_967_279]
expect Moduli.for_bits(800).are_narrow() and not Moduli.below(1 << 32, 1).are_narrow()

test "a number is restored from its remainders" (bytes: List<u8>) {
  number = Nat.from_bytes(bytes.first_items(40))
  expect round_trip(Moduli.for_bits(number.bit_length()), number) == number
}

test "so is the largest that the primes were chosen for" {
  bits = each(0, 15, 16, 31, 32, 799, 800)
  largest = nat(1).shl(bits)
  expect round_trip(Moduli.below(each(1 << 16, 1 << 32), bits), largest) == largest
}

test "there are enough narrow primes" {
  var bits = 0.0
  for odd in (1 << 15) + 1..1 << 16 by 2 {
    if is_odd_prime(odd) { bits += F64(odd).log2() }
  }

  expect bits > F64(most_narrow_bits + 1)
}

fn check_arithmetic<R: Residue>(one: Int, other: Int, prime: Int) {
  (first, second, modulus) = (R.of_int(one), R.of_int(other), R.of_int(prime))
  expect first.plus(second, modulus).int() == (one + other) % prime
  expect first.minus(second, modulus).int() == (one - other).floor_mod(prime)
}

test "remainders add and subtract" (one: u32, other: u32) {
  check_arithmetic<u16>(one % 65_521, other % 65_521, 65_521)
  check_arithmetic<u32>(one % 4_294_967_291, other % 4_294_967_291, 4_294_967_291)
}

test "so do those whose sums are near the prime, or overflow" {
  prime = each(32_771, 65_521, 4_294_967_291)
  edges = [0, 1, 5, 15, prime / 2, prime / 2 + 1, prime - 2, prime - 1]
  for one in edges {
    for other in edges {
      check_arithmetic<u32>(one, other, prime)
      if prime < 1 << 16 { check_arithmetic<u16>(one, other, prime) }
    }
  }
}
