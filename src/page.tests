import unicode
import ./city
import ./luggage { Luggage }
import ./pencil
import ./player { Card, Drawn, Player, bounds }
import ./scene { Scene }
import ./screenings { Region, Screening, fitted, present, region, screenings, screenings_of }
import ./story { Visit }
import ./track
import ./wishes { Part, Wishes }

// What can be read in a part of the page as the loop begins.
fn Screening.legible(self, within: Region) -> List<Text> {
  @player.writing().filter_map(line => {
    is_there = region(@player.outline(line.mark, 0)[0]) == within
    if is_there and @player.share_seen(line.mark, 0) > 0.9 { line.words } else { none }
  })
}

test "the suitcase is in the wrong city, and its label and its owner are of the right one" {
  story = Story(u64(each(0..12)))
  screening = Screening(story)
  (right, wrong) = (story.right_city, story.wrong_city)

  hall = screening.legible(:hall)
  expect hall.has("no. {story.seed}")
  expect hall.join(" ").contains("Welcome to {wrong.upper_ascii()} ")
  expect screening.legible(:inset) == ["Meanwhile, in {right}", "the owner"]
  expect screening.legible(:margin).has("Label says {right}. This is {wrong}.")

  // The only place in the hall that names the right city is the suitcase.
  player = screening.player
  [label] = player.writing().filter(line => {
    line.words == right.upper_ascii() and region(player.outline(line.mark, 0)[0]) == :hall
  }) else panic("the suitcase has one label")

  expect player.place(label.mark, 0) == player.place(screening.only(luggage.dent()), 0)
  expect player.share_seen(label.mark, 0) == 1.0
}

// The white card that the suitcase's address is written on.
fn Screening.label(self) -> Card { @player.card(@only(luggage.blank_label())) }

test "the ribbon on the strap doesn't cover the city on seed 29's label" {
  screening = Screening(Story(29))
  tick = 67 * track.ticks_per_second
  expect screening.film.frames[tick].prop(:ribbon).spot == :ribbon_on_strap
  [name] = screening.label().lines else panic("a short name takes one line")
  expect name.words == "BERGEN" and screening.player.share_seen(name.mark, tick) == 1.0
}

fn arrangement(visit: Visit) -> List<Scene> { [visit.found] }

test "nothing that's lent covers the city on the label, but the blanket" {
  set_time_limit(300s)
  screenings_of(arrangement, screening => {
    lines = screening.label().lines
    expect not lines.is_empty()
    for lap, visit in screening.story.visits {
      if visit.found.has(:scarf_spread) { continue }
      for line in lines {
        expect screening.player.share_seen(line.mark, screening.film.timings[lap].begins) == 1.0
      }
    }
  })
}

// Checks that the writing on a card says this, and is all in view and inside the card's edge.
fn Screening.expect_on(self, card: Card, words: Str) {
  expect card.words().replace(" ", "") == words.replace(" ", "")

  edge = bounds(@player.outline(card.edge, 0))
  for line in card.lines {
    writing = bounds(@player.outline(line.mark, 0))
    expect edge.low.x < writing.low.x and writing.high.x < edge.high.x
    expect edge.low.y < writing.low.y and writing.high.y < edge.high.y
    expect @player.share_seen(line.mark, 0) == 1.0
  }
}

test "a long name is written in full, inside the sign, the label, the inset and the margin" {
  (right, wrong) = each(
    ("São José dos Campos", "Newcastle upon Tyne"),
    ("WWWWWWWWWWWWWWWWWWWW", "mmmmmmmmmmmmmmmmmmmm"),
    ("Åçñ-Îøü Çôãè", "ÅÇ"),
    ("Ç", "L’Aquila"),
    ("St. John's", "Aix-en-Provence"),
    ("A                  B", "Å-WWWWWWWWWWWWWWWWWÇ"),
  )

  (right_city, wrong_city) = each((Text(right), Text(wrong)), (Text(wrong), Text(right)))
  screening = Screening(Story { ..Story(1), right_city, wrong_city })
  player = screening.player
  screening.expect_on(screening.label(), unicode.upper(right_city))
  sign = screening.only(pencil.box(72.0, 168.0, 206.0, 74.0, :yellow))
  screening.expect_on(player.card(sign), "Welcome to {unicode.upper(wrong_city)}")
  [card] = player.copies(pencil.box(0.0, 0.0, 294.0, 226.0, :white)) else panic("there's an inset")
  screening.expect_on(player.card(card), "Meanwhile, in {right_city}")

  // The heading's lines come down the margin in order, and end where the notes expect them to.
  expect screening.legible(:margin)
    .join(" ")
    .contains("Label says {right_city}. This is {wrong_city}. One dent.")

  for line in player.writing() {
    if not (line.words.starts_with("Label says") or line.words.starts_with("This is")) { continue }
    writing = bounds(player.outline(line.mark, 0))
    expect 924.0 < writing.low.x and writing.high.x < 1276.0
    expect 60.0 < writing.low.y and writing.high.y < 105.0
  }
}

test "a story made to order has the seed's own luggage" {
  (ordered, own) = (Screening(present()), Screening(Story(0)))
  look = Luggage { ..own.look(), address: ordered.story.right_city }
  expect ordered.copies(look.body(), :hall).size == 1
}

test "outside the margin, a fitted loop shows just what the usual one does, as far through it" {
  story = each(Story(38), present())
  (usual, in_slot) = (Screening(story), fitted(story, each(60, 97, 300)))
  expect in_slot.player.all_marks().size == usual.player.all_marks().size
  for mark in usual.player.all_marks() {
    start = usual.player.outline(mark, 0).first() else usual.player.place(mark, 0).origin
    if region(start) == :margin { continue }

    expect in_slot.player.outline(mark, 0) == usual.player.outline(mark, 0)
    for tick in 0..usual.film.frames.size by 97 {
      expect in_slot.player.place(mark, tick) == usual.player.place(mark, tick)
      expect in_slot.player.opacity(mark, tick) == usual.player.opacity(mark, tick)
    }
  }
}

test "in the file, nothing in view jumps or fades as the loop starts again" {
  set_time_limit(300s)
  screenings(screening => {
    (player, last) = (screening.player, screening.film.frames.size - 1)
    for (mark, _) in player.marks_with("d") + player.marks_with("points") {
      expect (player.opacity(mark, last) - player.opacity(mark, 0)).abs() < 0.04
      (before, after) = (player.outline(mark, last), player.outline(mark, 0))
      if after.is_empty() or player.opacity(mark, 0) < 0.04 { continue }

      // The hall is still, and the owner's belt moves on by a tick.
      (from, to) = (bounds(before), bounds(after))
      if to.low.x > F64(width) { continue }
      limit = if region(player.place(mark, 0).origin) == :inset { 4.0 } else { 1.0 }
      expect from.low.distance(to.low) < limit and from.high.distance(to.high) < limit
    }
  })
}

test "the lost property starts on a rack, and the suitcase rides a carousel past a vent" {
  screening = Screening(Story(u64(each(0..3))))
  player = screening.player
  expect screening.legible(:hall).has("LOST PROPERTY") and screening.legible(:hall).has("air con.")

  // Only the shelf and the hooks below it can hold anything.
  rack = player.outline(screening.only(hall.rack()), 0).filter(at => 550.0 < at.y < 577.0)
  for thing in props.all {
    drawn = screening.only(props.folded_part(thing) else props.rigid_part(thing))
    expect player.share_seen(drawn, 0) > 0.9

    // The umbrella hangs by its handle, and not by the part that folds.
    resting = if thing == :umbrella { screening.only(props.rigid_part(thing)) } else { drawn }
    expect player.outline(resting, 0).any(at => rack.any(wood => wood.distance(at) < 2.0))
  }

  belt = bounds(player.outline(screening.only(carousel.running(screening.film.tempo)), 0))
  for frame in screening.film.frames {
    at = frame.ground.at
    expect belt.low.x < at.x < belt.high.x and belt.low.y < at.y < belt.high.y
  }
}

test "seed 25's picture plays as it does alone when it's pasted after seed 0's" {
  (first, second) = (svg(Story(0)), svg(Story(25)))
  (alone, together) = (Player(second), Player(first + second))
  (before, tick) = (Player(first).all_marks().size, 55 * track.ticks_per_second)
  expect together.all_marks().size == before + alone.all_marks().size
  for mark in alone.all_marks() {
    expect together.outline(Drawn { first: before + mark.first }, tick) == alone.outline(mark, tick)
  }

  note = alone.writing().first_where(line => line.words.ends_with("handle."))
    else panic("the ribbon was fixed to the handle")

  expect together.share_seen(Drawn { first: before + note.mark.first }, tick) == 1.0
}

// What comes after each `opening` in a file, as far as `closing`.
fn names_after(file: Str, opening: Str, closing: Str) -> List<Text> {
  file.split_text(opening).list()[1..].map(rest => Text(rest.cut_text(closing).0))
}

type SmallSeed = u8 where it < 8

// A browser looks for an id in the whole page, and takes the first that it finds.
test "a picture refers only to ids that it has, and that no other picture has" (seed: SmallSeed) {
  set_time_limit(300s)
  own = Story(u64(seed))
  files = [
    svg(own),
    svg(own, 60),
    svg(own, 61),
    svg(Story(own.seed + 57_657_600)),
    svg(Story(own.seed, Wishes { right_city: "Paris" })),
    svg(Story(own.seed, Wishes { wrong_city: "Paris" })),
    svg(Story(own.seed, Wishes { things: [:bear], cast: [Part { role: :guard, gift: :bear }] })),
  ]

  var taken = Set<Text>()
  for file in Set.of(files) {
    ids = Set.of(names_after(file, " id='", "'"))
    references = Set.of(names_after(file, "href='#", "'") + names_after(file, "url(#", ")"))
    expect references.size > 0 and ids.has_all(references)
    expect ids.intersection(taken).size == 0
    taken.add_all(ids)
  }
}

// The room that the ink of a name leaves below "Welcome to", and inside the edge of the sign.
fn room_on_sign(player: Player) -> (F64, F64) {
  [sign] = player.copies(pencil.box(72.0, 168.0, 206.0, 74.0, :yellow)) else panic("it has a sign")
  card = player.card(sign)
  edge = bounds(player.outline(card.edge, 0))
  [welcome, name] = card.lines.map(line => player.inked(line.mark)) else panic("it has two lines")
  sides = min(name.low.x - edge.low.x, edge.high.x - name.high.x)
  (name.low.y - welcome.high.y, min(sides, edge.high.y - name.high.y))
}

test "a tall accent on a short name is clear of \"Welcome to\"" {
  wished = Wishes { wrong_city: Text(each("Ñuñoa", "Évora", "Århus")) }
  expect room_on_sign(Player(svg(Story(0, wished)))).0 > 2.0
}

const letters: List<Char> = "abcdefghijklmnopqrstuvwxyz{city.accents}".char_list()

fn expect_room_on_sign(name: Str) {
  expect city.is_name(name)
  player = Player(hall.backdrop(name, track.usual_tempo).text())
  (below_welcome, inside_edge) = room_on_sign(player)
  expect below_welcome > 2.0 and inside_edge > 1.0

  // A name with no accent is only ever made smaller for its width.
  if name.replace("’", "").is_ascii() {
    capitals = name.upper_ascii()
    size = handwriting.fitted_size(capitals, 1.55, 190.0)
    expect player.copies(handwriting.write_centred(capitals, point(175.0, 229.0), size)).size == 1
  }
}

test "every letter, in a name of every length, is below \"Welcome to\" and inside the sign" {
  set_time_limit(300s)
  for letter in letters {
    for length in 1..=city.max_characters { expect_room_on_sign("{letter}".repeat(length)) }
  }
}

type Middle = List<u8> where it.size <= city.max_characters - 2

test "any name is below \"Welcome to\" and inside the sign" (first: u8, middle: Middle, last: u8) {
  characters = " -'’.".char_list() + letters
  between = middle.map(pick => "{characters[Int(pick) % characters.size]}").join("")
  expect_room_on_sign(
    "{letters[Int(first) % letters.size]}{between}{letters[Int(last) % letters.size]}"
  )
}
