// Makes room among a seed's strangers for those who are wished for.
import ./cast { Role }
import ./scene { Deed, Thing }
import ./wishes { Part, Wishes }

// The lap on which a thing is first taken from the rack.
pub fn gift_lap(deeds: [Deed], thing: Thing) -> Int? { deeds.find_where(deed => deed.lends(thing)) }

// If the part has a gift, its stranger is the first to take that from the rack.
pub spec fn gives(part: Part, roles: [Role], deeds: [Deed]) -> Bool {
  if part.gift is some(thing) {
    gift_lap(deeds, thing) is some(lap) and lap < roles.size and roles[lap] == part.role
  } else {
    true
  }
}

// Each giver takes the lap of their gift, by a swap if they're already in the story.
fn seat_givers(usual: [Role], deeds: [Deed], wished: Wishes) -> List<Role> {
  proved require usual.all_distinct(role => role)
  claim result.size == usual.size and result.all_distinct(role => role)
  claim every part in wished.cast { gives(part, result, deeds) }
  claim if wished.cast.is_empty() { result == usual }

  var roles = copy usual
  for part in wished.cast {
    thing = part.gift else continue
    lap = gift_lap(deeds, thing) else panic("the loop has every gift that's wished for")
    if roles.find(part.role) is some(at) { roles[at] = roles[lap] }
    roles[lap] = part.role
  }

  roles
}

// Returns the stranger for each of the deeds. `usual` has those whom the seed would send.
pub fn recast(usual: [Role], deeds: [Deed], wished: Wishes) -> List<Role> {
  proved require usual.all_distinct(role => role)
  claim result.size == usual.size and result.all_distinct(role => role)
  claim every part in wished.cast { result.has(part.role) and gives(part, result, deeds) }
  claim if wished.cast.is_empty() { result == usual }

  // Each stranger who's still missing replaces the earliest who isn't named.
  var roles = seat_givers(usual, deeds, wished)
  for done, part in wished.cast {
    invariant every named in wished.cast { gives(named, roles, deeds) }
    invariant every earlier in 0..done { roles.has(wished.cast[earlier].role) }
    invariant if done == 0 and wished.cast.is_empty() { roles == usual }

    if roles.has(part.role) { continue }
    lap = roles.find_where(role => not wished.cast.any(named => named.role == role))
      else panic("the loop has a lap for everyone who's named")

    roles[lap] = part.role
  }

  roles
}
