// Why a number that's written with fixed places reads back as that number.
part of printing

proof fn padding_keeps_value(n: Int, width: Int) {
  require n >= 0

  claim are_digits_of(decimal(n).pad_start(width, '0'), n)

  // The digits alone read back as n, so it only remains that the padding doesn't change them.
  decimal_back(n)
  zeros_add_nothing(width - decimal(n).char_count(), decimal(n))
}

proof fn zeros_add_nothing(count: Int, digits: [u8]) {
  decreases (digits.size, count)

  claim value_of_digits(repeated_byte('0', count) + digits, 10) == value_of_digits(digits, 10)

  if digits.size > 0 {
    zeros_add_nothing(count, digits[..digits.size - 1])
  } else if count > 0 {
    zeros_add_nothing(count - 1, digits)
  }
}
