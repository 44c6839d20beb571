// What a user may ask of a story.
import ./cast { Role }
import ./city
import ./scene { Deed, Thing }

// A stranger who's wished for, and what they're to give.
pub data Part { role: Role, gift: Thing? = none }

fn are_same_city(right_city: Text?, wrong_city: Text?) -> Bool {
  right_city is some(right) and wrong_city is some(wrong) and city.is_same(right, wrong)
}

fn Part.clashes(self, other: Part) -> Bool {
  @role == other.role or (@gift is not none and @gift == other.gift)
}

// The things include the cast's gifts. `seconds` is asked of the picture, and not of the story.
pub data Wishes {
  right_city: Text? = none,
  wrong_city: Text? = none,
  things: List<Thing> = [],
  laps: Int? = none,
  cast: List<Part> = [],
  seconds: Int? = none,
}
  where not are_same_city(right_city, wrong_city),
    every i in 0..cast.size {
      every j in 0..i { not cast[i].clashes(cast[j]) }
    }

// Whether a loop of these deeds has all that's wished of it.
pub fn Wishes.allow(self, deeds: [Deed]) -> Bool {
  (@laps is none or @laps == deeds.size)
    and @cast.size <= deeds.size
    and @things.all(thing => deeds.any(deed => deed.lends(thing)))
}
