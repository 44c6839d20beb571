// When the observer writes each line of the margin, and when they rub it all out to start again.
import ./film { Film }
import ./geometry { Point, ease, mix, point }
import ./handwriting
import ./notes
import ./story { Visit }

pub const sketch_left = 928.0
pub const text_left = 994.0
pub const right = 1272.0
const top = 132.0
const bottom = 792.0
const line_height = 20.0

// The size of the handwriting in the notes, and in the heading below its title.
pub const note_size = 0.76

// How far the pencil goes along a line in a tick.
const writing_speed = 10.0
const return_ticks = 3
const arrival_ticks = 8

// The last words wait until the suitcase is well into the draught.
const ticks_before_last_words = 58
const rubbing_ticks = 64
const off_page = 1330.0

pub type Content = words(Text, F64) | sketch

// Something that's put down in one sweep of the pencil. It's written between two ticks.
pub data Entry { lap: Int, content: Content, start: Point, width: F64, begins: Int, ends: Int }

// `reversal` goes from 0 to 1 as the pencil is turned round to its rubber end.
pub data Hand { at: Point, reversal: F64 = 0.0 }

// All that the observer puts down in a loop of so many ticks.
pub data WriteUp { entries: List<Entry>, ticks: Int }

fn lines_of(sentences: [Text]) -> List<Content> {
  sentences.flat_map(sentence => {
    size = if sentence == notes.last_words { 1.0 } else { note_size }
    handwriting.wrap(sentence, size, right - text_left).map(line => Content.words(line, size))
  })
}

pub fn WriteUp.new(visits: [Visit], film: Film) -> WriteUp {
  claim result.ticks == film.frames.size

  paragraphs = List.filled_by(visits.size, lap => lines_of(notes.for_lap(lap, visits[lap], film)))
  spare = bottom - top - line_height * F64(paragraphs.sum(lines => lines.size)) - 12.0
  gap = min(spare / F64(visits.size - 1), 34.0)

  var entries = List<Entry>(), y = top
  for lap, lines in paragraphs {
    released = film.timings[lap].released
    entries.push(Entry {
      lap,
      content: :sketch,
      start: point(sketch_left, y + 43.0),
      width: text_left - sketch_left - 2.0,
      begins: released,
      ends: released + 8,
    })

    for content in lines {
      :words(text, size) = content else panic("a paragraph is all words")
      var begins = entries[entries.size - 1].ends + return_ticks
      if text == notes.last_words {
        begins = max(begins, released + ticks_before_last_words)
        y += 8.0
      }

      width = handwriting.width(text, size) + 2.0
      ticks = (width / writing_speed).ceil().to_int() else panic("a line is only so long")
      y += line_height
      entries.push(Entry {
        lap,
        content,
        start: point(text_left, y - 5.0),
        width,
        begins,
        ends: begins + ticks,
      })
    }

    y += gap
  }

  WriteUp { entries, ticks: film.frames.size }
}

// How much of the entry has been written, from 0 to 1.
pub fn Entry.written(self, tick: Int) -> F64 {
  (F64(tick - @begins) / F64(@ends - @begins)).clamp(0.0, 1.0)
}

fn WriteUp.rubbing_begins(self) -> Int { @ticks - arrival_ticks - rubbing_ticks }

// How far down the margin the rubber has got.
fn WriteUp.rubbed_to(self, tick: Int) -> F64 {
  lowest = @entries[@entries.size - 1].start.y
  mix(top, lowest + 12.0, F64(tick - @rubbing_begins()) / F64(rubbing_ticks))
}

// How dark the entry is, from 0 to 1.
pub fn WriteUp.ink(self, entry: Entry, tick: Int) -> F64 {
  if tick < entry.begins {
    0.0
  } else {
    ((entry.start.y + 12.0 - @rubbed_to(tick)) / 24.0).clamp(0.0, 1.0)
  }
}

// Where the hand has to be at a tick, if it's writing or rubbing out.
fn WriteUp.busy_hand(self, tick: Int) -> Hand? {
  if @entries.first_where(entry => entry.begins <= tick <= entry.ends) is some(entry) {
    height = if entry.content is :sketch { 36.0 } else { 9.0 }
    offset = point(entry.width * entry.written(tick), if tick % 2 == 0 { -height } else { 0.0 })
    return Hand { at: entry.start.plus(offset) }
  }

  rubbed = tick - @rubbing_begins()
  if not (0 <= rubbed <= rubbing_ticks) { return none }
  across = 0.5 - 0.5 * (F64(rubbed) * 45.0).to_radians().cos()
  Hand { at: point(mix(sketch_left + 24.0, right - 50.0, across), @rubbed_to(tick)), reversal: 1.0 }
}

// The hand on its way from one job to the next. If there's time, it leaves the page in between.
fn between(from: Hand, to: Hand, elapsed: Int, ticks: Int) -> Hand {
  part = ease(F64(elapsed) / F64(ticks))
  at = from.at.toward(to.at, part)
  away = if ticks < 2 * arrival_ticks {
    0.0
  } else {
    ease(F64(min(elapsed, ticks - elapsed)) / F64(arrival_ticks))
  }

  Hand {
    at: point(mix(at.x, off_page, away), at.y),
    reversal: mix(from.reversal, to.reversal, part),
  }
}

// The hand at each tick of the loop.
pub fn WriteUp.hands(self) -> List<Hand> {
  claim result.size == @ticks

  var jobs = List<(Int, Hand)>()
  for tick in 0..@ticks {
    if @busy_hand(tick) is some(hand) { jobs.push((tick, hand)) }
  }

  var hands = List.filled(@ticks, jobs[0].1)
  for i, (begins, from) in jobs {
    (next, to) = jobs[(i + 1) % jobs.size]
    ticks = (next - begins).floor_mod(@ticks)
    for elapsed in 0..ticks {
      hands[(begins + elapsed) % @ticks] = between(from, to, elapsed, ticks)
    }
  }

  hands
}
