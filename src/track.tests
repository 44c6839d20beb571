import ./player { Player }

// What a player shows at a tick.
fn played(kept: [Key], tick: Int) -> F64 {
  next = kept.find_where(key => key.tick > tick) else panic("the last key is at the loop's end")
  (from, to) = (kept[next - 1], kept[next])
  part = F64(tick - from.tick) / F64(to.tick - from.tick)
  from.sample[0] + (to.sample[0] - from.sample[0]) * part
}

test "what's played is never further from a sample than the tolerance" (
  first: i8,
  steps: List<i8>,
) {
  var values: List<F64> = [F64(first)]
  for step in steps { values.push(values[values.size - 1] + F64(step) / 8.0) }

  kept = keys(values.map(single), 0.3)
  for tick, value in values { expect (played(kept, tick) - value).abs() <= 0.3001 }
}

test "steady motion and rests take one key each" {
  values = [0.0, 1.0, 2.0, 3.0, 3.0, 3.0, 1.5]
  expect keys(values.map(single), 0.1).map(key => key.tick) == [0, 3, 5, 7]
}

test "an animation is written with its times, and comes back to its first value" {
  expect usual_tempo.animation(:opacity, [0.0, 1.0, 1.0, 1.0].map(single)).text()
    == "<animate attributeName='opacity' dur='0.2s' repeatCount='indefinite' "
      + "keyTimes='0;0.25;0.75;1' values='0;1;1;0'/>"
}

test "at another tempo, only an animation's length differs" {
  expect Tempo { ticks: 2, seconds: 3 }.animation(:opacity, [0.0, 1.0, 1.0, 1.0].map(single)).text()
    == "<animate attributeName='opacity' dur='6s' repeatCount='indefinite' "
      + "keyTimes='0;0.25;0.75;1' values='0;1;1;0'/>"
}

test "dashes slide by whole periods in whole milliseconds, and keep in step with a loop" {
  for (tempo, length, distance) in [
    (usual_tempo, "0.2s", "31.264"),
    (Tempo { ticks: 3000, seconds: 150 }, "0.2s", "31.264"),
    (Tempo { ticks: 3000, seconds: 60 }, "0.08s", "31.264"),
    (Tempo { ticks: 3000, seconds: 100 }, "0.4s", "93.792"),
    (Tempo { ticks: 2356, seconds: 90 }, "90s", "18414.496"),
  ] {
    expect tempo.sliding_dashes(31.2641, 4).text()
      == "<animate attributeName='stroke-dashoffset' dur='{length}' repeatCount='indefinite' "
        + "from='{distance}' to='0'/>"
  }
}

type Percent = Int where 0 <= it <= 100

test "a drawing that has faded out leaves no trace" (percents: [Percent; 20]) {
  opacities = percents.map(percent => F64(percent) / 100.0)
  player = Player(usual_tempo.faded("<circle r='1'/>", opacities).text())
  for tick, percent in percents {
    if percent == 0 { expect player.opacity(player.all_marks()[0], tick) == 0.0 }
  }
}
