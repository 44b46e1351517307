// Weights, prices and what they come to.
import unicode

pub type Kilos = Decimal(1)
pub type Reais = Decimal(2)

// One bale's.
pub type Weight = Kilos where 0.1 <= it <= 2000

// For a kilo.
pub type Price = Reais where 0.01 <= it <= 999.99

// Rounded to the centavo, halves up.
pub fn worth(weight: Weight, price: Price) -> Reais {
  claim is_worth(result, weight, price)

  Reais.units((weight.units * price.units + 5) / 10)
}

// Tenths of a kilo times centavos gives the exact worth, in tenths of a centavo.
pub fn is_worth(money: Reais, weight: Weight, price: Price) -> Bool {
  -5 < i128(money.units) * 10 - weight.units * price.units <= 5
}

// These are sent as they were typed, so that the server refuses just what a form does. A form shows
// the message that follows each `where`.
pub type TypedWeight = Text
  where read_weight(it) is not none,
    "Enter 0.1 to 2000 kg, with one decimal at most and no thousands separator."

pub type TypedPrice = Text
  where it.is_blank() or read_price(it) is not none,
    "Enter 0.01 to 999.99, with two decimals at most, or leave it blank for no price."

pub fn read_weight(typed: Str) -> Weight? { Weight.of(Kilos.units(try read_units(typed, 1))) }
pub fn read_price(typed: Str) -> Price? { Price.of(Reais.units(try read_units(typed, 2))) }

// Reads a number with a decimal comma or point, as a count of its last place. A zero counts as a
// decimal too, since "1.200" may mean twelve hundred.
fn read_units(typed: Str, places: Size) -> Int? {
  plain = unicode.trim(typed).replace(",", ".")
  (whole, after_mark) = plain.cut('.')
  decimals = after_mark else "0"
  if not (1 <= decimals.size <= places) { return none }
  "{whole}{decimals.pad_end(places, fill: '0')}".parse_digits(10)
}
