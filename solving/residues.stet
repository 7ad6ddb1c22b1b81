// Holds a big integer as its remainders by many primes, so that multiplying takes linear time.
//
// A residue is a whole float of at most 2^25 either way, so a sum of a few products is exact.

import big { Integer, Nat }
import ../common/vector { Vector, lanes, rounder, whole }
import ./spare_cores

// Every prime is between 2^25 and 2^26. There are nearly two million of those, which is more than
// any matrix that fits in memory needs.
const prime_bits = 25

// These cover most regressions, and any more are found when they're needed.
const first_primes: List<Int> = primes_below(2 << prime_bits, 32 * lanes)

// Numbers are put back together this many at a time, on each core.
const numbers_per_job = 16

// Eight primes, one for each lane.
pub data Moduli { primes: Vector, reciprocals: Vector }

// How many sets of primes tell apart the numbers from -2^bits to 2^bits, with room to spare.
pub fn sets_for(bits: Size) -> Size { (bits + 2).ceil_div(prime_bits * lanes) }

// The primes that haven't been used yet, which are those below a limit.
pub type Primes { pub readonly limit: Size }

pub fn Primes.new() -> Primes { Primes { limit: 2 << prime_bits } }

// Uses up the largest primes that are left.
pub fn Primes.next_sets(edit self, sets: Size) -> List<Moduli> {
  require sets > 0
  claim @limit < old @limit

  count = sets * lanes
  var primes = copy first_primes.filter(prime => prime < @limit).first_items(count)
  primes.append(primes_below(primes.last() else @limit, count - primes.size))
  @limit = primes[count - 1]
  primes.chunks(lanes).map(eight => {
    var moduli = Moduli { primes: [0.0; lanes], reciprocals: [0.0; lanes] }
    for lane, prime in eight {
      moduli.primes[lane] = F64(prime)
      moduli.reciprocals[lane] = 1.0 / F64(prime)
    }

    moduli
  })
}

fn primes_below(limit: Int, count: Size) -> List<Int> {
  claim every prime in result { prime < limit }

  var primes = List<Int>(), candidate = (limit - 2) | 1
  while primes.size < count {
    if candidate < 1 << prime_bits { panic("there are enough primes") }
    var divisor = 3
    while divisor * divisor <= candidate and candidate % divisor != 0 { divisor += 2 }
    if divisor * divisor > candidate { primes.push(candidate) }
    candidate -= 2
  }

  primes
}

// The residues of a * b + c. Their sum has to be within 2^53.
pub inline fn Moduli.mul_add(self, a: Vector, b: Vector, c: Vector) -> Vector {
  var residues = [0.0; lanes]
  for lane in 0..lanes {
    number = a[lane].mul_add(b[lane], c[lane])
    residues[lane] = remainder(number, @primes[lane], @reciprocals[lane])
  }

  residues
}

pub inline fn Moduli.mul(self, a: Vector, b: Vector) -> Vector { @mul_add(a, b, [0.0; lanes]) }

// Multiplying by this divides exactly by a number, if none of its residues is 0. By Fermat's little
// theorem, it's the number to the power of the prime less 2.
pub inline fn Moduli.inverse(self, number: Vector) -> Vector {
  var inverse = [1.0; lanes], square = number, exponents = [0.0; lanes]
  for lane in 0..lanes { exponents[lane] = @primes[lane] - 2.0 }
  for _ in 0..=prime_bits {
    var factor = [0.0; lanes]
    for lane in 0..lanes {
      half = (exponents[lane] * 0.5).floor()
      factor[lane] = if exponents[lane] > 2.0 * half { square[lane] } else { 1.0 }
      exponents[lane] = half
    }

    inverse = @mul(inverse, factor)
    square = @mul(square, square)
  }

  inverse
}

pub inline fn Moduli.residues_of(self, number: Integer) -> Vector {
  half_limb = @mul([1.0; lanes], [F64(1 << 32); lanes])
  sign = if number.negative { -1 } else { 1 }
  var residues = [0.0; lanes]
  for limb in reverse number.magnitude.limbs {
    residues = @mul_add(residues, half_limb, [F64(sign * Int(limb >> 32)); lanes])
    residues = @mul_add(residues, half_limb, [F64(sign * Int(limb & 0xffff_ffff)); lanes])
  }

  residues
}

pub inline fn negated(residues: Vector) -> Vector {
  var opposite = [0.0; lanes]
  for lane in 0..lanes { opposite[lane] = -residues[lane] }
  opposite
}

// Returns the numbers that have these residues, given a list of theirs for each of the moduli. They
// came from a matrix with this many columns.
pub fn numbers_from(residues: [List<Vector>], moduli: [Moduli], columns: Size) -> List<Integer> {
  inverses = place_inverses(moduli)
  count = residues[0].size
  jobs = spare_cores.filled_by(columns, count.ceil_div(numbers_per_job), job => {
    start = job * numbers_per_job
    size = min(numbers_per_job, count - start)
    var digits = List.filled_by(size, at => residues.map(list => list[start + at]))
    to_digits(edit digits, moduli, inverses)
    digits.map(number => from_digits(number, moduli))
  })

  jobs.flatten()
}

// The quotient is rounded to the nearest, or very nearly, so this is at most prime / 2 + 2.
inline fn remainder(number: F64, prime: F64, reciprocal: F64) -> F64 {
  quotient = number.mul_add(reciprocal, rounder) - rounder
  (-quotient).mul_add(prime, number)
}

// A number has a digit for each prime, whose *place* is the product of the primes before it. This
// returns each place's inverse, modulo its own prime.
simd fn place_inverses(moduli: [Moduli]) -> List<Vector> {
  var inverses = List<Vector>()
  for index, own in moduli {
    var places = [1.0; lanes]
    for earlier in moduli[..index] {
      for prime in earlier.primes { places = own.mul(places, [prime; lanes]) }
    }

    for step, prime in own.primes {
      var factors = [1.0; lanes]
      for lane in 0..lanes {
        factors[lane] = if lane > step { prime } else { 1.0 }
      }

      places = own.mul(places, factors)
    }

    inverses.push(own.inverse(places))
  }

  inverses
}

// Replaces each number's residues with its digits, by Garner's method: the lowest digit that's left
// follows from its own prime, and is then taken away from the rest.
simd fn to_digits(edit numbers: [List<Vector>], moduli: [Moduli], inverses: [Vector]) {
  var places = List.filled(moduli.size, [1.0; lanes])
  var found = List.filled(numbers.size, [0.0; lanes])
  for index, own in moduli {
    for lane, prime in own.primes {
      for at, edit number in numbers {
        digit = remainder(number[index][lane] * inverses[index][lane], prime, own.reciprocals[lane])
        found[at][lane] = digit
        if digit == 0.0 { continue }
        for later in index..moduli.size {
          number[later] = moduli[later].mul_add(places[later], [-digit; lanes], number[later])
        }
      }

      for later in index..moduli.size {
        places[later] = moduli[later].mul(places[later], [prime; lanes])
      }
    }

    for at, edit number in numbers { number[index] = found[at] }
  }
}

// No digit is much over half of its prime either way, so the top one gives the number's sign.
fn from_digits(digits: [Vector], moduli: [Moduli]) -> Integer {
  var limbs = List<u64>(), sign = 0
  for index, eight in reverse digits {
    primes = moduli[index].primes
    for pair in reverse 0..lanes / 2 {
      (low, high) = (2 * pair, 2 * pair + 1)
      digit = whole(eight[high] * primes[low] + eight[low])
      if sign == 0 { sign = digit.sign() }
      multiply_add(edit limbs, whole(primes[low] * primes[high]), sign * digit)
    }
  }

  Integer.from_sign_and_magnitude(sign < 0, Nat.from_limbs(limbs))
}

fn multiply_add(edit limbs: List<u64>, factor: Int, addend: Int) {
  require 0 <= factor < 1 << 52

  var carry = addend
  for edit limb in limbs {
    sum = i128(limb) * factor + carry
    limb = u64.wrap(sum)
    carry = Int(sum >> 64)
  }

  if carry != 0 { limbs.push(u64(carry)) }
}
