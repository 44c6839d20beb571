// The observer's handwriting. Letters are pencil strokes, so the file needs no font.
import markup
import unicode
import ./geometry { Point, point }
import ./pencil { Colour, Knot, Stroke }

// Each letter as an outline, but with y running up from the line. A small letter is 10 high.
table letter(character: Char) -> Str? {
  'a'  => "8,8 5,10 1,7 0,3 3,0 7,4 8,10! 8,3 10,0"
  'b'  => "1,18 0,0|0,5 4,10 8,7 7,2 3,0 0,1"
  'c'  => "7,8 5,10 1,7 0,3 3,0 8,2"
  'd'  => "8,8 5,10 1,7 0,3 3,0 8,6|9,18 8,4 9.5,0"
  'e'  => "0,4.5 5,5.5 7.5,8 5,10 1,7.5 0,3 3,0 8,2"
  'f'  => "8,17 5.5,18 3,14 2.5,-2|0,9.5 7,10"
  'g'  => "8,8 5,10 1,7 0,3 3,1 7,4 8,10! 8,0 6,-6 3,-7 0,-5"
  'h'  => "0.5,18 0,0! 2,7 5.5,10 8,7 8,0"
  'i'  => "0.7,10 0.3,3 1.5,0|0.6,14.3 1.2,15.2"
  'j'  => "3.5,10 3.5,-3 1.5,-7 -1,-6|3.4,14.3 4,15.2"
  'k'  => "0.5,18 0,0|7,10.5 0.5,4.5|2.5,6 8,0"
  'l'  => "1,18 0.2,4 2,0"
  'm'  => "0,10 0,0! 1.5,7 4.5,10 6.5,7 6.5,0! 8,7 11,10 13,7 13,0"
  'n'  => "0,10 0,0! 2,7 5.5,10 8,7 8,0"
  'o'  => "5,10 1,8 0,3.5 3.5,0 7.5,2.5 8,7 4,10"
  'p'  => "0.5,10 0,-7|0.5,6 4.5,10 8,7 7,2 3.5,0 0.5,1"
  'q'  => "8,8 5,10 1,7 0,3 3,0 7,4 8,10! 7.5,-7! 10,-5"
  'r'  => "0,10 0.3,0! 1.5,6.5 4,9.7 6.5,9.5"
  's'  => "6.5,9 4,10 1,8 3.5,5.2 6.5,2.5 3.5,0 0,1.2"
  't'  => "3,15 2.5,3 4.3,0 6.5,1.2|0,9.7 7,10"
  'u'  => "0.3,10 0,3 2.7,0 6.5,3 8,10! 8,3 9,0"
  'v'  => "0,10 3.7,0! 8,10"
  'w'  => "0,10 2.7,0! 6,8! 9,0! 12,10"
  'x'  => "0,10 7.5,0|7.5,10 0,0"
  'y'  => "0,10 0.3,4 3,1 6.5,3.5 8,10! 7.7,0 6,-6 3,-7 0,-5"
  'z'  => "0,10 7.5,10! 0,0! 8,0"
  'ø'  => "5,10 1,8 0,3.5 3.5,0 7.5,2.5 8,7 4,10|8.5,11.5 -0.5,-1.5"
  'A'  => "0,0 6,17! 11.5,0|2,6 10,6.5"
  'B'  => "0.5,17 0,0|0,16 5,17 8.5,13.5 3,9! 9.5,5 6,0.5 0,0"
  'C'  => "10.5,14.5 7,17 2,14 0,7 3,1 7,0 11,2.5"
  'D'  => "0.7,17 0.3,0|0,17 7,15.5 11,9 7.5,2 0,0"
  'E'  => "9.5,17 0.5,16.5! 0,0! 9.5,0.3|0.3,8.7 7.5,9"
  'F'  => "9.5,17 0.5,16.5! 0,0|0.3,8.7 7.5,9"
  'G'  => "10.5,14.5 7,17 2,14 0,7 3,1 8,0.5 11,7.5! 6,7.3"
  'H'  => "0.5,17 0,0|10.5,17 10,0|0,8.3 10.3,9"
  'I'  => "3,17 2.7,0|0,17 6,17|0,0 5.7,0"
  'J'  => "8,17 8,5 4.5,0 0,3"
  'K'  => "0.5,17 0,0|9.5,17 0.5,7.5|3,10 10,0"
  'L'  => "0.7,17 0,0! 9,0.3"
  'M'  => "0,0 1.5,17! 7,5! 12.5,17! 14,0"
  'N'  => "0,0 0.5,17! 10.5,0! 11,17"
  'O'  => "7,17 2,14.5 0,7.5 2.5,1.3 7,0.3 11.5,5 11.5,13 6,17"
  'P'  => "0.5,17 0,0|0,16 5.5,17 9.5,13 6,8 0.5,7.5"
  'Q'  => "7,17 2,14.5 0,7.5 2.5,1.3 7,0.3 11.5,5 11.5,13 6,17|7,4.5 12.5,-1.5"
  'R'  => "0.5,17 0,0|0,16 5.5,17 9,13 6,9 1.5,8! 10,0"
  'S'  => "9.5,15 6,17 1,13.5 5,8.7 9.5,4 5,0 0,2.3"
  'T'  => "0,16.7 12,17.3|6,17 5.7,0"
  'U'  => "0.3,17 0.3,5 5,0 10,5 10.5,17"
  'V'  => "0,17 5.3,0! 11,17"
  'W'  => "0,17 3.5,0! 8,12! 12,0! 16,17"
  'X'  => "0,17 10,0|10,17 0,0"
  'Y'  => "0,17 5,8.5|10.5,17 5,8.5! 4.7,0"
  'Z'  => "0,17 10,17! 0,0! 10.5,0"
  'Ø'  => "7,17 2,14.5 0,7.5 2.5,1.3 7,0.3 11.5,5 11.5,13 6,17|12,18.5 0,-1.5"
  '0'  => "5,16 1,13 0,6 3.5,0 8,3.5 8.5,12 4,16"
  '1'  => "0,12.5 3.7,16! 3.3,0"
  '2'  => "0.5,12.5 4.5,16 8,12 4.5,5.5 0,0! 9,0.3"
  '3'  => "0.5,14 4.5,16 7.7,12.5 3,8.5! 8.5,5 4.5,0 0,2"
  '4'  => "5,16 0,5! 9.5,5.3|7,11 6.7,0"
  '5'  => "8.3,16 1.7,15.7! 0.7,8.5! 5,10 8.5,5.5 4.5,0 0,1.7"
  '6'  => "7,16 2,12 0,5 4,0 8.3,4.3 5,9 0.5,6"
  '7'  => "0,15.7 9,16! 3,0"
  '8'  => "4.5,16 1,12.7 4.5,8.3 8.3,4 4,0 0,4 4.5,8.5 8,12.7 4.5,16"
  '9'  => "8,13 4.5,16 0.3,12 3.3,8 8.3,13! 6.7,0"
  '.'  => "1,0 2,0.6 1.2,1.3 z"
  ','  => "2,1 1.7,-1.5 0.5,-3.5"
  ':'  => "1,0.5 2,1.1 1.2,1.8 z|1,7.5 2,8.1 1.2,8.8 z"
  '!'  => "1.5,17 0.8,5.5|0.3,0 0.9,0.8! 0.2,0.8"
  '?'  => "0,14 3.7,17 7.5,13.5 4.3,9 3.3,5|3,0 3.6,0.8! 2.9,0.8"
  '\'' => "1.2,18 0,13.5"
  '’'  => "1.2,18 1.4,15.5 0,13.5"
  '-'  => "0,6 6,6.3"
  '°'  => "2.3,17.5 0,15 2.3,12.5 4.6,15 z"
  _    => none
}

// Each of Unicode's combining marks, about the point where it joins its letter.
table accent(mark: Char) -> Str? {
  '\u{300}' => "-2,3.7 1.5,0"                    // grave
  '\u{301}' => "-1,0 2.5,3.7"                    // acute
  '\u{302}' => "-3,0 0,3.5! 3,0"                 // circumflex
  '\u{303}' => "-4,0.5 -2,2.8 2,0.7 4,3"         // tilde
  '\u{308}' => "-2.7,1 -2.1,1.9|2.1,1 2.7,1.9"   // diaeresis
  '\u{30a}' => "0,0 -2,2 0,4 2,2 z"              // ring
  '\u{327}' => "0.5,0 0,-1.8! 2,-3.2 -1.5,-4.8"  // cedilla
  _         => none
}

const word_gap = 7.5
const letter_gap = 3.0
const slant = 0.14

fn right_edge(strokes: [Stroke]) -> F64 {
  var right = 0.0
  for stroke in strokes {
    for knot in stroke.knots { right = max(right, knot.at.x) }
  }

  right
}

fn accented_strokes(base: Char, mark: Char) -> List<Stroke> {
  var strokes = letter_strokes(base)

  // An accent takes the place of the dot.
  if base == 'i' { strokes.truncate(1) }

  rise = if mark == '\u{327}' { 0.0 } else if base is 'a'..='z' { 13.0 } else { 19.3 }
  join = point(right_edge(strokes) / 2.0, rise)
  outline = accent(mark) else panic("the program only writes accents that it has")
  for stroke in pencil.strokes(outline) {
    knots = stroke.knots.map(knot => Knot { ..knot, at: knot.at.plus(join) })
    strokes.push(Stroke { knots, is_closed: stroke.is_closed })
  }

  strokes
}

fn letter_strokes(character: Char) -> List<Stroke> {
  if letter(character) is some(outline) { return pencil.strokes(outline) }

  [base, mark] =
    unicode.nfd("{character}").char_list() else panic("the program only writes letters that it has")

  accented_strokes(base, mark)
}

// How far the pencil moves along the line for a character, at a size of 1.
fn advance(character: Char) -> F64 {
  if character == ' ' { word_gap } else { right_edge(letter_strokes(character)) + letter_gap }
}

pub fn width(text: Str, size: F64) -> F64 {
  var total = 0.0
  for character in text.chars { total += advance(character) * size }
  total
}

// How far the text rises above its baseline, accents and all, at a size of 1.
pub fn height(text: Str) -> F64 {
  var top = 0.0
  for character in text.chars {
    if character == ' ' { continue }
    for stroke in letter_strokes(character) {
      for knot in stroke.knots { top = max(top, knot.at.y) }
    }
  }

  top
}

// The largest size, up to `size`, at which the text is no wider than `room`.
pub fn fitted_size(text: Str, size: F64, room: F64) -> F64 { min(size, room / width(text, 1.0)) }

// Writes one line, whose baseline starts at `start`. No two letters come out quite the same.
pub fn write(text: Str, start: Point, size: F64, colour: Colour = :graphite) -> Html {
  var path = "", origin = start
  for character in text.chars {
    if character != ' ' {
      slip = pencil.tremor(origin, 0)
      for stroke in letter_strokes(character) {
        knots = stroke.knots.map(knot => {
          rise = knot.at.y * (1.0 + 0.05 * slip.x) + 0.5 * slip.y
          Knot { ..knot, at: origin.plus(point(knot.at.x + slant * rise, -rise).times(size)) }
        })

        path.add(Stroke { knots, is_closed: stroke.is_closed }.path(0.25 * size, 0))
      }
    }

    origin.x += advance(character) * size
  }

  // Very small letters need a sharper pencil.
  weight = geometry.number(min(0.6 + size, 2.4 * size))
  "<path d='{path}' stroke='{colour.hex}' stroke-width='{weight}' aria-label='{text}'/>"
}

pub fn write_centred(text: Str, middle: Point, size: F64, colour: Colour = :graphite) -> Html {
  write(text, point(middle.x - width(text, size) / 2.0, middle.y), size, colour)
}

// Breaks text between words, into lines that are no wider than `room`.
pub fn wrap(text: Str, size: F64, room: F64) -> List<Text> {
  var lines = List<Text>()
  for word in text.words() {
    if edit lines.last() is some(line) and width("{line} {word}", size) <= room {
      line.add(" {word}")
    } else {
      lines.push(word)
    }
  }

  lines
}

test "every letter and digit can be written, and no two are written alike" {
  var outlines = Set<Text>()
  for character in "abcdefghijklmnopqrstuvwxyzABCDEFGHIJKLMNOPQRSTUVWXYZ0123456789.,:!?'-°øØ’".chars {
    expect letter_strokes(character).all(stroke => stroke.knots.size >= 2)
    outline = letter(character) else panic("it has strokes")
    expect not outlines.has(outline)
    outlines.add(outline)
  }
}

test "an accented letter is its plain letter, with a mark of its own that's clear of it" {
  var written = Set<Text>()
  for character in "àáâãäåçèéêëìíîïñòóôõöùúûüÀÁÂÃÄÅÇÈÉÊËÌÍÎÏÑÒÓÔÕÖÙÚÛÜ".chars {
    base = unicode.nfd("{character}").char_list()[0]
    plain = if base == 'i' { copy letter_strokes(base)[..1] } else { letter_strokes(base) }
    strokes = letter_strokes(character)
    expect strokes.size > plain.size and strokes[..plain.size] == plain

    heights = plain.flat_map(stroke => stroke.knots.map(knot => knot.at.y))
    for knot in strokes[plain.size..].flat_map(stroke => stroke.knots) {
      expect heights.all(y => if base is 'c' | 'C' { knot.at.y <= y } else { knot.at.y > y + 2.0 })
    }

    written.add(strokes.map(stroke => stroke.path(0.0, 0)).join(""))
  }

  expect written.size == 50
}

test "wrapping fills each line, and keeps every word" {
  text = "the subject seems cold"
  expect wrap(text, 1.0, width("the subject", 1.0)) == ["the subject", "seems cold"]
  expect wrap(text, 1.0, width(text, 1.0)) == [text]
  expect wrap(text, 1.0, 0.0) == ["the", "subject", "seems", "cold"]
}
