// Pictures that are pasted into one web page share its ids. test/neighbours.py uses a real browser.
import ./page { svg }
import ./player { Drawn, Player }
import ./story { Story }
import ./track
import ./wishes { Part, Wishes }

test "seed 25's picture plays as it does alone when it's pasted after seed 0's" {
  (first, second) = (svg(Story(0)), svg(Story(25)))
  (alone, together) = (Player(second), Player(first + second))
  (before, tick) = (Player(first).all_marks().size, 55 * track.ticks_per_second)
  expect together.all_marks().size == before + alone.all_marks().size
  for mark in alone.all_marks() {
    expect together.outline(Drawn { first: before + mark.first }, tick) == alone.outline(mark, tick)
  }

  note = alone.writing().first_where(line => line.words.ends_with("handle."))
    else panic("the ribbon was fixed to the handle")

  expect together.share_seen(Drawn { first: before + note.mark.first }, tick) == 1.0
}

// What comes after each `opening` in a file, as far as `closing`.
fn names_after(file: Str, opening: Str, closing: Str) -> List<Text> {
  file.split_text(opening).list()[1..].map(rest => Text(rest.cut_text(closing).0))
}

type SmallSeed = u8 where it < 8

// A browser looks for an id in the whole page, and takes the first that it finds.
test "a picture refers only to ids that it has, and that no other picture has" (seed: SmallSeed) {
  set_time_limit(300s)
  own = Story(u64(seed))
  files = [
    svg(own),
    svg(own, 60),
    svg(own, 61),
    svg(Story(own.seed + 57_657_600)),
    svg(Story(own.seed, Wishes { right_city: "Paris" })),
    svg(Story(own.seed, Wishes { wrong_city: "Paris" })),
    svg(Story(own.seed, Wishes { things: [:bear], cast: [Part { role: :guard, gift: :bear }] })),
  ]

  var taken = Set<Text>()
  for file in Set.of(files) {
    ids = Set.of(names_after(file, " id='", "'"))
    references = Set.of(names_after(file, "href='#", "'") + names_after(file, "url(#", ")"))
    expect references.size > 0 and ids.has_all(references)
    expect ids.intersection(taken).size == 0
    taken.add_all(ids)
  }
}
