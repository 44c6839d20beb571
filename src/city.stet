// What a city may be called, and when two names are of the same city.

pub const max_characters = 20
pub const accents = "àáâãäåçèéêëìíîïñòóôõöøùúûü"

// The small, plain letter that a character of a name stands for.
table plain(character: Char) -> Char {
  'à'..='å' or 'À'..='Å'               => 'a'
  'ç' or 'Ç'                           => 'c'
  'è'..='ë' or 'È'..='Ë'               => 'e'
  'ì'..='ï' or 'Ì'..='Ï'               => 'i'
  'ñ' or 'Ñ'                           => 'n'
  'ò'..='ö' or 'Ò'..='Ö' or 'ø' or 'Ø' => 'o'
  'ù'..='ü' or 'Ù'..='Ü'               => 'u'
  '’'                                  => '\''
  else                                 => character.lower_ascii()
}

fn spelling(name: Str) -> List<Char> { name.char_list().map(plain) }

pub fn is_name(name: Str) -> Bool {
  characters = spelling(name)
  1 <= characters.size <= max_characters
    and characters[0] is 'a'..='z'
    and characters[characters.size - 1] is 'a'..='z'
    and characters.all(character => character is 'a'..='z' | ' ' | '-' | '\'' | '.')
}

// Names that differ only in capitals or accents are of the same city.
pub fn is_same(one: Str, other: Str) -> Bool {
  claim if one == other { result }

  spelling(one) == spelling(other)
}
