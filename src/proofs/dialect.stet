part of dialect

// Digits with no leading zero and two decimals are just how their amount is written.
proof fn has_one_spelling(whole: [u8], tenths: u8, hundredths: u8) {
  require whole.size > 0, whole.size == 1 or whole[0] != '0'
  require every byte in whole { digits.has(byte) }
  require digits.has(tenths), digits.has(hundredths)
  claim whole + ['.', tenths, hundredths] == fixed_point_text(
    value_of_digits(whole, 10) * 100 + digit_of(tenths) * 10 + digit_of(hundredths),
    2,
  )

  one_decimal(whole)
}

// The total is cut from the line's end, so these read words backward.

spec fn before_word(text: [u8], word: [u8]) -> [u8]? {
  claim if result is some(start) {
    start.size + word.size <= text.size and start == text[..start.size]
  }

  text.trim_end_chars(syntax.spaces).strip_suffix(word)
}

spec fn before_total(line: [u8], total: Total) -> [u8]? {
  if not syntax.is_code(total.currency) { return none }
  before_word(
    try before_word(try before_word(line, "END"), amount_word(total.amount)),
    total.currency,
  )
}

proof fn word_reads_both_ways(line: [u8], start: Int, next: Int, word: [u8]) {
  require 0 <= start <= next <= line.size, word.size > 0
  require not syntax.spaces.has(word[word.size - 1])
  require next == line.size or not syntax.spaces.has(line[next])
  claim if after_word(line[start..], word) == line[next..] {
    before_word(line[..next], word) == line[..start]
  }

  claim if before_word(line[..next], word) == line[..start] {
    after_word(line[start..], word) == line[next..]
  }
}

proof fn total_reads_forward(line: [u8], body: [u8], total: Total) {
  require before_total(line, total) == body
  claim line.starts_with(body) and is_total(line[body.size..], total)

  if before_word(line, "END") is some(a) and before_word(a, amount_word(total.amount)) is some(b) {
    word_reads_both_ways(line, b.size, a.size, amount_word(total.amount))
    word_reads_both_ways(line, body.size, b.size, total.currency)
  }
}

proof fn total_reads_backward(line: [u8], cut: Int, total: Total) {
  require 0 <= cut <= line.size, is_total(line[cut..], total)
  claim before_total(line, total) == line[..cut]

  if after_word(line[cut..], total.currency) is some(a)
      and after_word(a, amount_word(total.amount)) is some(b) {
    word_reads_both_ways(line, line.size - b.size, line.size, "END")
    word_reads_both_ways(line, line.size - a.size, line.size - b.size, amount_word(total.amount))
    word_reads_both_ways(line, cut, line.size - a.size, total.currency)
  }
}

proof fn line_is_body_and_total(line: [u8], pieces: [Piece], total: Total) {
  claim syntax.spells_with_total(line, pieces, total)
    == (before_total(line, total) is some(body) and syntax.spells(body, pieces))

  spec words = syntax.words_of_all(pieces)
  syntax.words_join(syntax.after_spaces(line), words, syntax.words_of_total(total))
  if before_total(line, total) is some(body) and syntax.spells(body, pieces) {
    total_reads_forward(line, body, total)
    syntax.more_text(body, line[body.size..], words, [])
  }

  if syntax.spells_with_total(line, pieces, total)
      and syntax.after_words(syntax.after_spaces(line), words) is some(rest) {
    spec cut = line.size - rest.size
    total_reads_backward(line, cut, total)
    syntax.less_text(line[..cut], rest, words, rest)
  }
}
