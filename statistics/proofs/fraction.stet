// Why a figure's text reads as its value.

part of fraction

proof fn padding_keeps_value(number: Int, width: Int) {
  spec digits = decimal(number).pad_start(width, '0')

  require number >= 0

  claim digits.size >= width and every digit in digits { '0' <= digit <= '9' }
  claim value_of_digits(digits, 10) == number

  zeros_add_nothing(width - decimal(number).char_count(), decimal(number))
}

proof fn zeros_add_nothing(count: Int, digits: [u8]) {
  decreases digits.size + max(count, 0)
  claim value_of_digits(repeated_byte('0', count) + digits, 10) == value_of_digits(digits, 10)

  if digits.size > 0 {
    zeros_add_nothing(count, digits[..digits.size - 1])
  } else if count > 0 {
    zeros_add_nothing(count - 1, digits)
  }
}

proof fn point_reads_back(digits: [u8], units: Int, places: Int) {
  spec point = digits.size - places
  spec number = if places == 0 { digits } else { digits[..point] + ['.'] + digits[point..] }

  require 0 <= places < digits.size, value_of_digits(digits, 10) == units.abs()
  require every digit in digits { '0' <= digit <= '9' }

  claim spells(if units < 0 { ['-'] + number } else { number }, units, places)
}
