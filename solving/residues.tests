import random

fn moduli_for(bits: Size) -> List<Moduli> {
  var primes = Primes.new()
  primes.next_sets(sets_for(bits))
}

fn round_trip(numbers: [Integer], bits: Size) -> List<Integer> {
  moduli = moduli_for(bits)
  residues = moduli.map(each => numbers.map(number => each.residues_of(number)))
  numbers_from(residues, moduli, columns: numbers.size)
}

type Bits = Int where 0 <= it <= 900
type Count = Int where 0 <= it <= 2 * numbers_per_job + 1

test "numbers come back from their residues" (seed: u64, bits: Bits, count: Count) {
  var rng = random.new(seed)
  numbers = List.filled_by(count, _ => {
    magnitude = Nat.from_limbs(List.filled_by(15, _ => rng.next())).low_bits(rng.between(0, bits))
    Integer.from_sign_and_magnitude(rng.below(2) == 0, magnitude)
  })

  expect round_trip(numbers, bits) == numbers
}

test "so do the largest, even with more primes than are built in" {
  bits = each(0, 198, 199, 7000)
  largest = Integer.from_int(1).shl(bits)
  numbers = [largest, largest.neg(), largest.sub_int(1), Integer.from_int(0)]
  expect round_trip(numbers, bits) == numbers
}

test "so do those whose digits are halfway" {
  prime = first_primes[0]
  place = Integer.from_int(prime).mul_int(first_primes[1])
  numbers = [prime / 2, prime / 2 + 1, -prime / 2 - 1, prime, -prime].flat_map(n => [
    Integer.from_int(n),
    place.mul_int(n),
    place.add_int(n),
  ])

  expect round_trip(numbers, 100) == numbers
}

test "a number times its inverse is 1" (number: Int) {
  moduli = moduli_for(0)[0]
  residues = moduli.residues_of(Integer.from_int(number))
  for lane, product in moduli.mul(residues, moduli.inverse(residues)) {
    expect product == if residues[lane] == 0.0 { 0.0 } else { 1.0 }
  }
}

test "the primes are the largest below 2^26" {
  expect first_primes[..4].map(prime => (1 << 26) - prime) == [5, 27, 45, 87]
}

test "no prime is used twice, within those that are built in or beyond them" {
  var primes = Primes.new()
  sets = primes.next_sets(each(1, 31, 32, 33)) + primes.next_sets(1) + primes.next_sets(2)
  used = sets.flat_map(moduli => moduli.primes.map(prime => whole(prime)))
  expect used == primes_below(2 << prime_bits, used.size)
}
