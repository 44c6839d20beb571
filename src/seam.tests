// The end of the loop, as the written file plays it. test/seam.py uses a real browser.
import ./player { bounds }
import ./screenings { region, screenings }

test "in the file, nothing in view jumps or fades as the loop starts again" {
  set_time_limit(300s)
  screenings(screening => {
    (player, last) = (screening.player, screening.film.frames.size - 1)
    for (mark, _) in player.marks_with("d") + player.marks_with("points") {
      expect (player.opacity(mark, last) - player.opacity(mark, 0)).abs() < 0.04
      (before, after) = (player.outline(mark, last), player.outline(mark, 0))
      if after.is_empty() or player.opacity(mark, 0) < 0.04 { continue }

      // The hall is still, and the owner's belt moves on by a tick.
      (from, to) = (bounds(before), bounds(after))
      if to.low.x > 1280.0 { continue }
      limit = if region(player.place(mark, 0).origin) == :inset { 4.0 } else { 1.0 }
      expect from.low.distance(to.low) < limit and from.high.distance(to.high) < limit
    }
  })
}
