import ./cast { Role }
import ./showings { showings }

// Each film is written up three times. After the first every stranger has the longest name, so that
// the notes take as much room and time as they ever can. The last has the lap times of a slot.
fn write_ups(watch: fn(WriteUp, Film)) {
  role = Role.all.max_by(each_role => handwriting.width(each_role.name, 1.0)) else panic("no roles")
  showings(showing => {
    watch(WriteUp(showing.visits, showing.film), showing.film)
    named = showing.visits.map(visit => Visit { ..visit, role })
    watch(WriteUp(named, showing.film), showing.film)
    fitted = showing.film.fitted(showing.slot)
    watch(WriteUp(named, fitted), fitted)
  })
}

test "a lap is written up after it has happened, and before the next kindness" {
  set_time_limit(300s)
  write_ups((write_up, film) => {
    for entry in write_up.entries {
      left = film.frames[film.timings[entry.lap].released]
      expect entry.begins >= film.timings[entry.lap].released
      expect film.frames[entry.ends].angle == left.angle
      expect film.frames[entry.ends].props.map(prop => prop.spot)
        == left.props.map(prop => prop.spot)
    }
  })
}

test "the subject is shivering, with no scarf, when it's said to seem cold" {
  set_time_limit(300s)
  write_ups((write_up, film) => {
    last = write_up.entries[write_up.entries.size - 1]
    expect last.content == :words("Subject seems cold.", 1.0)
    expect film.frames[last.begins].shiver > 0.5
    expect film.frames[last.begins].prop(:scarf).spot == :scarf_on_rack
  })
}

test "every entry fits, is finished before the rubbing out, and is gone by the end of the loop" {
  set_time_limit(300s)
  write_ups((write_up, _) => {
    var baseline = top - 5.0
    for entry in write_up.entries {
      expect entry.start.x + entry.width <= right + 2.0 and entry.start.y <= bottom
      if entry.content is :words(_, _) {
        expect entry.start.y > baseline + 19.9
        baseline = entry.start.y
      }

      expect entry.ends + 10 < write_up.rubbing_begins()
      expect write_up.ink(entry, entry.ends) == 1.0
      expect write_up.ink(entry, 0) == 0.0 and write_up.ink(entry, write_up.ticks - 1) == 0.0
    }
  })
}

test "the observer's hand is off the page at the seam" {
  set_time_limit(300s)
  write_ups((write_up, _) => {
    hands = write_up.hands()
    expect hands[0].at.x > 1290.0 and hands[hands.size - 1].at.x > 1290.0
  })
}
