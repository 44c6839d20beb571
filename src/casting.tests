// The ribbon is taken from the rack on laps 2 and 6, and the bear on lap 4.
const deeds: List<Deed> = [:stand_up, :tie_bow, :untie_bow, :lend_bear, :lay_down, :bind_strap]
const usual: List<Role> = [:pilot, :child, :cleaner, :nurse, :nun, :sailor]

fn cast_of(take parts: List<Part>) -> Text {
  wished = Wishes { things: [:ribbon, :bear], cast: parts }
  recast(usual, deeds, wished).map(role => role.name).join(" ")
}

test "a giver takes the first lap of their gift, by a swap or in place of its stranger" {
  expect cast_of([Part { role: :child, gift: :ribbon }]) == "pilot child cleaner nurse nun sailor"
  expect cast_of([Part { role: :nun, gift: :ribbon }]) == "pilot nun cleaner nurse child sailor"
  expect cast_of([Part { role: :chef, gift: :bear }]) == "pilot child cleaner chef nun sailor"
  expect cast_of([Part { role: :child, gift: :bear }, Part { role: :nurse, gift: :ribbon }])
    == "pilot nurse cleaner child nun sailor"
}

test "the missing replace the earliest who aren't named, in the list's order" {
  expect cast_of([Part { role: :guard }, Part { role: :chef }, Part { role: :pilot }])
    == "pilot guard chef nurse nun sailor"
}

test "a named stranger comes back if a giver has replaced them" {
  expect cast_of([Part { role: :nurse }, Part { role: :chef, gift: :bear }])
    == "nurse child cleaner chef nun sailor"
}
