import ./city
import ./page
import ./player { Card, Player, bounds }
import ./screenings { with_long_names }
import ./story { Story }
import ./wishes { Wishes }

fn board_in(player: Player) -> Card {
  [drawn] = player.copies(box(72.0, 168.0, 206.0, 74.0, :yellow)) else panic("the hall has one")
  player.card(drawn)
}

test "a long name is written in full, inside the welcome board" {
  screening = with_long_names()
  words = "Welcome to {unicode.upper(screening.story.wrong_city)}"
  screening.expect_on(board_in(screening.player), words)
}

// The room that the ink of a name leaves below "Welcome to", and inside the edge of the board.
fn room_on_board(player: Player) -> (F64, F64) {
  card = board_in(player)
  edge = bounds(player.outline(card.edge, 0))
  [welcome, name] = card.lines.map(line => player.inked(line.mark)) else panic("it has two lines")
  sides = min(name.low.x - edge.low.x, edge.high.x - name.high.x)
  (name.low.y - welcome.high.y, min(sides, edge.high.y - name.high.y))
}

test "a tall accent on a short name is clear of \"Welcome to\"" {
  wished = Wishes { wrong_city: Text(each("Ñuñoa", "Évora", "Århus")) }
  expect room_on_board(Player(page.svg(Story(0, wished)))).0 > 2.0
}

const letters: List<Char> = "abcdefghijklmnopqrstuvwxyz{city.accents}".char_list()

fn expect_room_on_board(name: Str) {
  expect city.is_name(name)
  player = Player(backdrop(name, track.usual_tempo).text())
  (below_welcome, inside_edge) = room_on_board(player)
  expect below_welcome > 2.0 and inside_edge > 1.0

  // A name with no accent is only ever made smaller for its width.
  if name.replace("’", "").is_ascii() {
    capitals = name.upper_ascii()
    size = handwriting.fitted_size(capitals, 1.55, 190.0)
    expect player.copies(handwriting.write_centred(capitals, point(175.0, 229.0), size)).size == 1
  }
}

test "every letter, in a name of every length, is below \"Welcome to\" and inside the board" {
  set_time_limit(300s)
  for letter in letters {
    for length in 1..=city.max_characters { expect_room_on_board("{letter}".repeat(length)) }
  }
}

type Middle = List<u8> where it.size <= city.max_characters - 2

test "any name is below \"Welcome to\" and inside the board" (first: u8, middle: Middle, last: u8) {
  characters = " -'’.".char_list() + letters
  between = middle.map(pick => "{characters[Int(pick) % characters.size]}").join("")
  expect_room_on_board(
    "{letters[Int(first) % letters.size]}{between}{letters[Int(last) % letters.size]}"
  )
}
