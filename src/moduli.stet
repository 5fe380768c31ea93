// Long numbers, held as their remainders by several primes. Adding and subtracting then need no
// carries, so each prime's share of the work is separate from the others'. A number that's less
// than the primes' product is the only one with its remainders, so it's restored exactly.
part proofs/moduli

import big { Nat, is_congruent }

// A remainder, in as few bits as the prime needs. `plus` and `minus` take two that are below it.
pub trait Residue: Plain + Ordered {
  of_int(number: Int) -> Self
    claim result.int() == number

  int(self) -> Int
    claim 0 <= result <= u32.max_value()

  plus(self, other: Self, prime: Self) -> Self
    claim if max(@int(), other.int()) < prime.int() {
      result.int() == sum_mod(@int(), other.int(), prime.int())
    }

  minus(self, other: Self, prime: Self) -> Self
    claim if max(@int(), other.int()) < prime.int() {
      result.int() == difference_mod(@int(), other.int(), prime.int())
    }
}

pub spec fn sum_mod(one: Int, other: Int, prime: Int) -> Int {
  if one + other < prime { one + other } else { one + other - prime }
}

pub spec fn difference_mod(one: Int, other: Int, prime: Int) -> Int {
  if one >= other { one - other } else { one - other + prime }
}

// A sum that's below the prime wraps to something larger when the prime is taken from it, and any
// other sum comes down, so the least of the two is the remainder. A vector has no branches.
pub u16 is Residue {
  fn of_int(number: Int) -> u16 { u16(number) }
  inline fn int(self) -> Int { self }

  inline fn plus(self, other: u16, prime: u16) -> u16 {
    min(@saturating_add(other), self +% other -% prime)
  }

  inline fn minus(self, other: u16, prime: u16) -> u16 {
    self -% other +% if self < other { prime } else { 0 }
  }
}

pub u32 is Residue {
  fn of_int(number: Int) -> u32 { u32(number) }
  inline fn int(self) -> Int { self }

  inline fn plus(self, other: u32, prime: u32) -> u32 { @minus(prime -% other, prime) }

  inline fn minus(self, other: u32, prime: u32) -> u32 {
    self -% other +% if self < other { prime } else { 0 }
  }
}

// The primes from 2^15 to 2^16 multiply to about 2^47,000, so longer numbers need larger ones.
const most_narrow_bits = 45_000

// Returns the bytes that a remainder takes, for the numbers up to 2^bits.
pub fn remainder_bytes(bits: Size) -> Int {
  if bits <= most_narrow_bits { 2 } else { 4 }
}

// Each number in `basis` leaves 1 by its own prime, and 0 by the rest.
pub type Moduli { pub readonly primes: List<Int>, pub readonly product: Nat, basis: List<Nat> }
  claim is_basis(@basis, @primes, @product.value())

// Returns enough primes for the numbers up to 2^bits, and including it.
pub fn Moduli.for_bits(bits: Size) -> Moduli {
  claim result.product.value() > Int(2).power(bits)
  claim result.are_narrow() or remainder_bytes(bits) == 4

  Moduli.below(1 << (8 * remainder_bytes(bits)), bits)
}

// Returns enough of the largest primes below a limit, which is even.
pub fn Moduli.below(limit: Size, bits: Size) -> Moduli {
  claim result.product.value() > Int(2).power(bits)
  claim every prime in result.primes { prime < limit }

  largest = nat(1).shl(bits)
  proof powers_agree(bits)
  var primes = List<Int>(), product = Nat.from_u64(1), candidate = limit - 1
  while product.compare(largest) <= 0 {
    invariant every prime in primes { prime > 1 and is_congruent(product.value(), 0, prime) }

    if candidate < 3 { panic("there are enough primes") }
    if is_odd_prime(candidate) {
      primes.push(candidate)
      product = product.mul(nat(candidate))
    }

    candidate -= 2
  }

  // This would fail if two of the primes had a common factor, so no proof needs them to be prime.
  basis = primes.map(prime => basis_of(prime, product))
  ones = List.filled(primes.size, 1)
  proof combination_of_ones(basis, ones, basis.size)
  if combine(basis, ones, product).to_u64() != 1 { panic("remainders of 1 are restored as 1") }

  Moduli { primes, product, basis }
}

// Whether every remainder fits in a u16.
pub fn Moduli.are_narrow(self) -> Bool { @primes.all(prime => prime <= u16.max_value()) }

// Returns the least number that has these remainders, by the Chinese remainder theorem.
pub fn Moduli.restore(self, remainders: [Int]) -> Nat {
  require remainders.size == @primes.size

  claim every number: Number {
    if 0 <= number.value < @product.value() and @leaves(number.value, remainders) {
      result.value() == number.value
    }
  } by {
    restores(self, remainders, number.value)
  }

  combine(@basis, remainders, @product)
}

// A whole number of any length, for claims about all of them.
pub spec data Number { value: Int }

pub spec fn Moduli.leaves(self, number: Int, remainders: [Int]) -> Bool {
  remainders.size == @primes.size
    and every at, prime in @primes { prime > 0 and remainders[at] == number % prime }
}

fn combine(basis: [Nat], remainders: [Int], product: Nat) -> Nat {
  require remainders.size == basis.size

  claim product.value() > 0
    and result.value() == combination(basis, remainders, basis.size) % product.value()

  var sum = Nat.zero()
  for at, number in basis {
    invariant sum.value() == combination(basis, remainders, at)

    sum = sum.add(number.mul(nat(remainders[at])))
  }

  divide(sum, product).remainder
}

fn is_odd_prime(odd: Int) -> Bool {
  for divisor in 3..=odd.isqrt() by 2 {
    if odd % divisor == 0 { return false }
  }

  true
}

// By Fermat's little theorem, raising to the power `prime - 2` gives an inverse.
fn basis_of(prime: Int, product: Nat) -> Nat {
  claim if is_congruent(product.value(), 0, prime) and product.value() > 0 {
    is_congruent(result.value() * prime, 0, product.value())
  }

  others = divide(product, nat(prime)).quotient
  inverse = big.pow_mod(others, nat(prime - 2), nat(prime)) else panic("a prime isn't zero")

  others.mul(inverse)
}

fn nat(number: Int) -> Nat { Nat.from_u64(u64(number)) }

fn divide(dividend: Nat, divisor: Nat) -> big.NatDivision {
  dividend.div_rem(divisor) else panic("a product of primes isn't zero")
}
