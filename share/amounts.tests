test "a weight is typed with a comma or a point, and one decimal at most" {
  expect read_weight(each("100,3", "100.3", " 100,3 ", "0100.3")) == 100.3
  expect read_weight(each("20", "20.0", "20,0")) == 20
  expect read_weight(each("0.1", ",1")) == 0.1
  expect read_weight(each("2000", "2000,0")) == 2000
  expect read_weight(each("0", "0,0", "2000.1", "12.34", "12.30", "1.200", "1,200")) is none
}

test "a price is typed in whole centavos" {
  expect read_price(each("2,10", "2.1")) == 2.1
  expect read_price(each("0.01", ",01")) == 0.01
  expect read_price("7") == 7 and read_price("999,99") == 999.99
  expect read_price(each("0", "0,00", "1000", "2.105", "2.100", "1,000")) is none
}

test "nothing else is read as a number" {
  typed = each("", " ", ",", "5,", "-5", "+5", "5,-1", "1e2", "1 200", "1.2,5", "1_0", "٥", "5 kg")
  expect read_weight(typed) is none and read_price(typed) is none
  expect read_weight("9".repeat(40)) is none
}

test "whatever is saved can be typed again" (weight: Weight, price: Price) {
  mark = each(".", ",")
  expect read_weight("{weight}".replace(".", mark)) == weight
  expect read_price("{price}".replace(".", mark)) == price
}

test "a worth is rounded to the centavo, halves up" {
  expect worth(100.3, 3.15) == 315.95 and worth(100.3, 2.1) == 210.63
  expect worth(0.1, 0.04) == 0 and worth(0.1, 0.05) == 0.01 and worth(0.1, 0.25) == 0.03
  expect worth(2000, 999.99) == 1_999_980
}
