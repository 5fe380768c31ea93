// Why a number is restored exactly.
part of moduli

// All that restoring needs. Each number times its own prime is a multiple of the product, and
// together they leave 1.
spec fn is_basis(basis: [Nat], primes: [Int], product: Int) -> Bool {
  basis.size == primes.size
    and product > 0
    and basis.sum(number => number.value()) % product == 1
    and every at, prime in primes {
      prime > 1 and is_congruent(basis[at].value() * prime, 0, product)
    }
}

// The sum of the first `count` of the basis, each times its remainder.
spec fn combination(basis: [Nat], remainders: [Int], count: Int) -> Int {
  require count <= basis.size, count <= remainders.size
  decreases count

  if count <= 0 { return 0 }
  combination(basis, remainders, count - 1) + basis[count - 1].value() * remainders[count - 1]
}

proof fn combination_of_ones(basis: [Nat], ones: [Int], count: Int) {
  require 0 <= count <= basis.size, ones.size == basis.size, every each in ones { each == 1 }
  decreases count

  claim combination(basis, ones, count) == basis[..count].sum(number => number.value())

  if count > 0 { combination_of_ones(basis, ones, count - 1) }
}

pub proof fn powers_agree(bits: Int) { claim big.power(2, bits) == Int(2).power(bits) }

// Putting the whole number in place of its remainder only adds multiples of the product.
proof fn remainders_stand_in(moduli: Moduli, remainders: [Int], number: Int, count: Int) {
  require 0 <= count <= moduli.basis.size, number >= 0, moduli.leaves(number, remainders)
  decreases count

  spec so_far = combination(moduli.basis, remainders, count)
  spec whole = number * moduli.basis[..count].sum(each => each.value())
  claim so_far >= 0, is_congruent(so_far, whole, moduli.product.value())

  if count > 0 {
    (last, product) = (count - 1, moduli.product.value())
    remainders_stand_in(moduli, remainders, number, last)
  }
}

proof fn restores(moduli: Moduli, remainders: [Int], number: Int) {
  spec product = moduli.product.value()
  claim if 0 <= number < product and moduli.leaves(number, remainders) {
    combination(moduli.basis, remainders, moduli.basis.size) % product == number
  }

  if 0 <= number < product and moduli.leaves(number, remainders) {
    remainders_stand_in(moduli, remainders, number, moduli.basis.size)
  }
}
