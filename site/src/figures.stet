// Weights and money, as the reader writes them.
import locale
import ../../share/amounts { Kilos, Reais }

pub fn kilos(weight: Kilos) -> Text { "{locale.number(weight, max_decimals: 1)} kg" }
pub fn reais(money: Reais) -> Text { locale.money(money, "BRL") }
pub fn per_kilo(price: Reais) -> Text { "{reais(price)}/kg" }

// What a field starts with. It mustn't have a thousands separator.
pub fn as_typed<D: Decimal>(amount: D) -> Text { amount.text().replace(".", locale.decimal_mark()) }
