import ./helpers { pieces }

test "each piece is spelled as it's read" {
  all = pieces("LON, BAX/NYC, Q5.00, //BOS, AACHI, (, /-MKE, UACHI, 0.05, ), Y26 450.00")
  expect spaced_line(all, Total { currency: ['U', 'S', 'D'], amount: 455.05 })
    == "LON BA X/NYC Q5.00 //BOS AA CHI (/-MKE UA CHI 0.05) Y26 450.00 USD455.05 END"
}

test wrap {
  "LON BA NYC 450.00", 17 => "LON BA NYC 450.00"
  "LON BA NYC 450.00", 16 => "LON BA NYC\n450.00"
  "LON BA NYC 450.00", 10 => "LON BA NYC\n450.00"
  "LON BA NYC 450.00", 9  => "LON BA\nNYC\n450.00"
  "LON BA NYC 450.00", 6  => "LON BA\nNYC\n450.00"
}

test "paper that's too narrow is refused, with the width that would do" {
  width = each(5, 2, 0, -1, Int.min_value())
  expect wrap("LON BA NYC 450.00 END", width) fails TooNarrow { needed: 6 }
}

type WordSize = Int where 1 <= it <= 9

test "it agrees with filling each row a word at a time" (sizes: List<WordSize>, spare: WordSize) {
  words = sizes.map(size => "A".repeat(size))
  width = (sizes.max() else 1) + spare - 1
  var rows = List<Text>()
  for word in words {
    if edit rows.last() is some(row) and row.size + 1 + word.size <= width {
      row.add(" {word}")
    } else {
      rows.push(word)
    }
  }

  expect wrap(words.join(" "), width) == rows.join("\n")
}
