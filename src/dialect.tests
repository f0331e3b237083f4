fn fares(text: Str) -> List<Text> {
  candidates(text, allows_q: false).filter_map(candidate => {
    :fare(fare) = candidate.piece else return none
    "{fare.name} {fare.amount}"
  })
}

// Returns each piece that the text may begin with.
fn first_pieces(text: Str, allows_q: Bool = false) -> List<Piece> {
  candidates(text, allows_q).map(candidate => candidate.piece)
}

const nyc: City = ['N', 'Y', 'C']

test "a fare's digits can be divided anywhere between its name and its amount" {
  expect fares("Y26450.00")
    == ["Y 26450.00", "Y2 6450.00", "Y26 450.00", "Y264 50.00", "Y2645 0.00"]
  expect fares("Y26 450.00") == ["Y26 450.00"]
  expect fares("450.009W") == [" 450.00"]
}

test "an amount has two decimals, no leading zero, and fits in 64 bits" {
  expect fares("Y2050.00") == ["Y 2050.00", "Y20 50.00", "Y205 0.00"]
  expect fares(each("Y 5", "Y 5.", "Y 5.0", "Y 5.0A", "Y .50", "Y 05.00", "Y -5.00")).is_empty()
  expect fares("Y 92233720368547758.07") == ["Y 92233720368547758.07"]
  expect fares(each("Y 92233720368547758.08", "Y 92233720368547759.00")).is_empty()
  expect fares("Y 9223372036854775808.00").is_empty()
}

test "a fare's name begins with a letter, and has at most eight characters" {
  expect fares("ABCDEFG8 1.00") == ["ABCDEFG8 1.00"]
  expect fares(each("ABCDEFGHI 1.00", "2Y 1.00", "y 1.00", "Y- 1.00")).is_empty()
}

test "Q is a surcharge, but may also begin a fare's name" {
  expect first_pieces("Q 25.00") == [:surcharge(25)]
  expect first_pieces("Q25.00") == [:surcharge(25), :fare(Fare { name: "Q2", amount: 5 })]
}

test "Q may be a fare's whole name too, where that's allowed" {
  expect first_pieces(each("Q 5.00", "Q5.00"), allows_q: true)
    == [:surcharge(5), :fare(Fare { name: "Q", amount: 5 })]
}

test "flights, gaps and brackets" {
  expect first_pieces("9W NYC")
    == [:flight(Hop { carrier: ['9', 'W'], to: nyc, is_connection: false })]
  expect first_pieces("U2X/NYC")
    == [:flight(Hop { carrier: ['U', '2'], to: nyc, is_connection: true })]
  expect first_pieces("//NYC") == [:gap(Crossing { to: nyc, is_in_fare: true })]
  expect first_pieces("/- NYC") == [:gap(Crossing { to: nyc, is_in_fare: false })]
  expect first_pieces("(") == [:open_side_trip] and first_pieces(")") == [:close_side_trip]
  expect first_pieces(each("", "22 NYC", "BA NY C", "B A NYC", "/NYC", "BA nyc")).is_empty()
}

test "the total is cut from the end" {
  (body, total) = cut_total(each("Y1.00USD21.50END", "Y1.00USD 21.50 END\n")) else panic("no total")
  expect body == "Y1.00" and total == Total { currency: ['U', 'S', 'D'], amount: 21.50 }

  bad = each("", "END", "USD1.00", "1.00END", "US1.00END", "USD1.000END", "USD1.001.00END")
  expect cut_total(bad) is none
}
