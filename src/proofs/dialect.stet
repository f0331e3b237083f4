part of dialect

// Digits with no leading zero and two decimals are just how their amount is written.
proof fn has_one_spelling(whole: [u8], tenths: u8, hundredths: u8) {
  require whole.size > 0, whole.size == 1 or whole[0] != '0'
  require every byte in whole { digits.has(byte) }
  require digits.has(tenths), digits.has(hundredths)
  claim whole + ['.', tenths, hundredths] == fixed_point_text(
    value_of_digits(whole, 10) * 100 + digit_of(tenths) * 10 + digit_of(hundredths),
    2,
  )

  one_decimal(whole)
}
