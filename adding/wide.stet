// A multiword total whose carries are delayed until it's read.

import big { Integer }

// Numbers are multiplied as digits of this many bits. Two digits multiply to at most 2^54, so an
// Int can hold the sum of a whole block's products.
pub const digit_bits = 27
pub const base = 1 << digit_bits

// A weighted value has up to five digits and a plain one three, so their product has seven places.
const place_count = 7
pub type Place = Int where 0 <= it < place_count

// Word k counts multiples of base^k. A word is far wider than a digit, so adding to it never has to
// carry into the next. A row moves a word by less than 2^56, which leaves room for 2^63 rows.
//
// Different words can stand for the same number, so only compare what `carried` returns.
pub type Wide { words: [i128; place_count] }

pub fn Wide.zero() -> Wide {
  claim result.value() == 0

  Wide { words: [i128(0); place_count] }
}

// Every word but the top one gets a single digit. So a number within n * 2^189 moves no word as far
// as n rows can.
pub fn Wide.of(number: Integer) -> Wide {
  claim result.value() == number.value()

  var wide = Wide.zero(), rest = copy number
  for place in 0..place_count - 1 {
    division = rest.div_rem_truncated(Integer.from_int(base)) else panic("the base isn't zero")
    wide.add_at(place, division.remainder.to_int() else panic("a digit fits in an Int"))
    rest = division.quotient
  }

  wide.words[place_count - 1] = rest.to_i128() else panic("the number fits in a Wide")
  wide
}

// Adds amount * base^place.
pub fn Wide.add_at(edit self, place: Place, amount: Int) {
  claim @value() == (old self).value() + amount * place_value(place)

  @words[place] += amount
}

pub fn Wide.add_i128(edit self, amount: i128) {
  claim @value() == (old self).value() + amount

  // It goes in as three parts of two digits each, so that no word moves far.
  step = i128(base * base)
  @add_at(0, Int(amount % step))
  @add_at(2, Int(amount / step % step))
  @add_at(4, Int(amount / step / step))
}

pub fn Wide.add(edit self, other: Wide) {
  claim @value() == (old self).value() + other.value()

  for place in 0..place_count { @words[place] += other.words[place] }
}

// Makes all the carries, and returns the number.
pub fn Wide.carried(self) -> Integer {
  claim result.value() == @value()

  // Big integers are far slower, so they only take over where an i128 runs out.
  var top = i128(0), rest = place_count
  while rest > 0 {
    invariant top == @value_from(rest)

    top = top.checked_mul(base)?.checked_add(@words[rest - 1]) else break
    rest -= 1
  }

  var number = Integer.from_i128(top)
  for place in reverse 0..rest {
    number = number.mul_int(base).add(Integer.from_i128(@words[place]))
  }

  number
}

pub spec fn Wide.value(self) -> Int { @value_from(0) }

// The number that the words from this place up stand for, in units of that place.
spec fn Wide.value_from(self, place: Int) -> Int {
  decreases place_count - place

  if 0 <= place < place_count { @words[place] + base * @value_from(place + 1) } else { 0 }
}

pub spec fn place_value(place: Int) -> Int {
  if place <= 0 { 1 } else { base * place_value(place - 1) }
}
