// Numbers as people write them, in the editor's fields or in a table's cells.
import unicode
import ./parade { Income, cents_per_dollar, max_income }
import ./words { money }

// Goes after the name of what `read_money` couldn't read.
pub const not_money = "must be a sum from $0 to {money(max_income)}, such as 25,000."

// Commas may only come between thousands, since "12,50" may well mean twelve and a half.
pub fn read_whole(typed: Str) -> Int? {
  groups = unicode.trim(typed).split(',').list()
  if groups.size > 1 and not (1 <= groups[0].size <= 3 and groups[1..].all(it => it.size == 3)) {
    return none
  }

  groups.join("").parse_digits(10)
}

pub fn read_money(typed: Str) -> Income? {
  text = unicode.trim(typed)
  (whole, fraction) = (text.strip_prefix("$") else text).cut('.')
  decimals = fraction else ""
  if decimals.size > 2 { return none }
  cents = try (decimals + "00")[..2].parse_digits(10)
  dollars = try read_whole(whole)
  if dollars > max_income / cents_per_dollar { return none }
  Income.of(dollars * cents_per_dollar + cents)
}
