// The strangers, and the order in which a seed sends them past.
import ./chain { max_laps }
import ./scene { Deed }

pub table Role | farewell: Str {
  pilot        | "Safe onward journey."
  child        | "Bye bye, suitcase!"
  cleaner      | "There. All nice."
  nurse        | "Ring if it gets worse."
  nun          | "Bless you."
  sailor       | "Fair winds."
  chef         | "Now leave to rest."
  cellist      | "Gently, now. Adagio."
  gardener     | "You'll come on nicely."
  tailor       | "No charge."
  grandmother  | "And do eat something."
  bride        | "Wish me luck."
  guard        | "I saw nothing."
  climber      | "Nearly at the top."
  tourist      | "I'm lost too."
  painter      | "Yes. Don't move."
}

// Anyone may do any kindness, but these are the ones that are most in character.
pub table habits(role: Role) -> List<Deed> {
  :pilot       => [:stand_up, :lend_glasses, :lend_hat, :furl_umbrella]
  :child       => [:tie_bow, :lend_bear, :give_flower, :uncover]
  :cleaner     => [:lay_down, :shelve_bear, :furl_umbrella, :water_flower, :unwrap_scarf]
  :nurse       => [:mend_with_bow, :bind_strap, :free_strap, :tuck_in, :remove_glasses]
  :nun         => [:remove_hat, :untie_bow, :tuck_in, :spread_scarf, :lay_down]
  :sailor      => [:bind_strap, :mend_with_bow, :free_strap, :untie_bow, :stand_up]
  :chef        => [:lay_down, :uncover, :unwrap_scarf, :bind_strap, :lend_hat]
  :cellist     => [:lay_down, :tie_bow, :give_flower, :free_strap, :open_umbrella]
  :gardener    => [:give_flower, :water_flower, :stand_up, :open_umbrella]
  :tailor      => [:mend_with_bow, :wrap_scarf, :lend_hat, :untie_bow, :free_strap]
  :grandmother => [:wrap_scarf, :tuck_in, :spread_scarf, :open_umbrella, :lend_bear]
  :bride       => [:give_flower, :tie_bow, :water_flower, :untie_bow]
  :guard       => [:remove_glasses, :remove_hat, :shelve_bear, :stand_up, :uncover]
  :climber     => [:stand_up, :bind_strap, :wrap_scarf, :free_strap]
  :tourist     => [:lend_glasses, :lend_hat, :open_umbrella, :lay_down]
  :painter     => [:tie_bow, :unwrap_scarf, :remove_hat, :remove_glasses, :shelve_bear]
}

// This has no factor in common with the number of orders, so multiplying by it shuffles them all
// and merges none. Of such numbers, it's one that gives neighbouring seeds little in common.
const scatter = 1_865_625_071

// Reads `digits` from the lowest up. Each digit picks one of the roles that are still waiting.
spec fn picks(waiting: [Role], digits: Int, count: Int) -> [Role] {
  claim if 0 <= count <= waiting.size { result.size == count }

  if count <= 0 or waiting.size == 0 { return [] }
  at = digits.floor_mod(waiting.size)
  [waiting[at]] + picks(waiting.without(at), digits / waiting.size, count - 1)
}

// Returns the queue of strangers for a seed. A story uses the first seven or more.
pub fn queue(seed: u64) -> List<Role> {
  claim result == picks(Role.all, seed * scatter, max_laps)

  // Nobody comes twice.
  claim result.size == max_laps and result.all_distinct(role => role)

  var digits = i128(seed) * scatter, waiting: List<Role> = Role.all, roles = List<Role>()
  for lap in 0..max_laps {
    invariant digits >= 0 and roles.size == lap and waiting.size == 16 - lap
    invariant roles + picks(waiting, digits, max_laps - lap)
      == picks(Role.all, seed * scatter, max_laps)
    invariant roles.all_distinct(role => role) and waiting.all_distinct(role => role)
    invariant every role in roles { not waiting.has(role) }

    choices = waiting.size
    roles.push(waiting.remove(Int(digits % choices)))
    digits /= choices
  }

  roles
}

// Whether two numbers have the same lowest `count` digits, when the lowest has this many choices.
spec fn digits_agree(one: Int, other: Int, choices: Int, count: Int) -> Bool {
  if count <= 0 or choices <= 0 { return true }
  one % choices == other % choices
    and digits_agree(one / choices, other / choices, choices - 1, count - 1)
}

proof fn picks_tell_digits(waiting: [Role], one: Int, other: Int, count: Int, shown: Int) {
  require waiting.all_distinct(role => role), one >= 0, other >= 0
  require 0 <= shown <= count <= waiting.size
  require picks(waiting, one, count)[..shown] == picks(waiting, other, count)[..shown]

  claim digits_agree(one, other, waiting.size, shown)

  if shown > 0 {
    (at, choices) = (one % waiting.size, waiting.size)
    picks_tell_digits(waiting.without(at), one / choices, other / choices, count - 1, shown - 1)
  }
}

proof fn seven_digits_tell_remainder(one: Int, other: Int) {
  require one >= 0, other >= 0, digits_agree(one, other, 16, 7)
  claim one % 57_657_600 == other % 57_657_600
}

// 10,063,631 is the inverse of `scatter`, modulo the number of orders.
proof fn scatter_is_undone(seed: Int) {
  require seed >= 0
  claim (seed * scatter % 57_657_600) * 10_063_631 % 57_657_600 == seed % 57_657_600
}

// Two seeds have the same first seven strangers only if they differ by a multiple of
// 16 * 15 * ... * 10.
pub proof fn queue_tells_seed(one: u64, other: u64) {
  require queue(one)[..7] == queue(other)[..7]

  claim one % 57_657_600 == other % 57_657_600

  picks_tell_digits(Role.all, one * scatter, other * scatter, max_laps, 7)
  seven_digits_tell_remainder(one * scatter, other * scatter)

  // So the scattered seeds have the same remainder, and scattering can be undone.
  scatter_is_undone(one)
  scatter_is_undone(other)  // It's undone for each seed, so that the two can be compared.
}
