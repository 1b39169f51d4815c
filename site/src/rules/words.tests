type Digits = Int where 0 <= it <= 12

test "only nothing is written as 0%, and only everything as 100%" (few: u8, digits: Digits) {
  whole = 255 * Int(10).pow(digits)
  for part in [Int(few), whole - few] {
    written = percent(F64(part) / F64(whole))
    expect (written == "0%", written == "100%") == (part == 0, part == whole)
  }
}
