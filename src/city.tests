import unicode
import ./handwriting

test "a name has up to 20 characters, and a letter at each end" {
  for name in ["Y", "St. John's", "St. John’s", "Aix-en-Provence", "Å", "é".repeat(20)] {
    expect is_name(name)
  }

  for name in ["", " Oslo", "Oslo ", "Washington D.C.", "'s-Hertogenbosch", "a".repeat(21)] {
    expect not is_name(name)
  }
}

test "a name may have just the listed characters, and each can be written, in capitals too" {
  letters = "abcdefghijklmnopqrstuvwxyzàáâãäåçèéêëìíîïñòóôõöøùúûü"
  listed = Set.of("{letters}{unicode.upper(letters)} -'’.".char_list())
  for code in 0..0x3000 {
    character = Char.of(u32(code)) else panic("these are all characters")
    name = "a{character}a"
    expect is_name(name) == listed.has(character)
    if is_name(name) {
      expect handwriting.width(name + unicode.upper(name), 1.0) > 0.0
    }
  }
}

test "only capitals and accents make no difference" {
  expect is_same(accents, "AAAAAACEEEEIIIINOOOOOOUUUU")
  expect is_same(unicode.upper(accents), "aaaaaaceeeeiiiinoooooouuuu")
  expect not is_same("Bern", "Berne") and not is_same("St John", "St. John")
}
