// The strangers, and the order in which a seed sends them past.
import ./chain { max_laps }
import ./scene { Deed }

pub table Role | farewell: Str {
  pilot        | "Safe onward journey."
  child        | "Bye bye, suitcase!"
  cleaner      | "There. All nice."
  nurse        | "Ring if it gets worse."
  nun          | "Bless you."
  sailor       | "Fair winds."
  chef         | "Now leave to rest."
  cellist      | "Gently, now. Adagio."
  gardener     | "You'll come on nicely."
  tailor       | "No charge."
  grandmother  | "And do eat something."
  bride        | "Wish me luck."
  guard        | "I saw nothing."
  climber      | "Nearly at the top."
  tourist      | "I'm lost too."
  painter      | "Yes. Don't move."
}

// Anyone may do any kindness, but these are the ones that are most in character.
pub table habits(role: Role) -> List<Deed> {
  :pilot       => [:stand_up, :lend_glasses, :lend_hat, :furl_umbrella]
  :child       => [:tie_bow, :lend_bear, :give_flower, :uncover]
  :cleaner     => [:lay_down, :shelve_bear, :furl_umbrella, :water_flower, :unwrap_scarf]
  :nurse       => [:mend_with_bow, :bind_strap, :free_strap, :tuck_in, :remove_glasses]
  :nun         => [:remove_hat, :untie_bow, :tuck_in, :spread_scarf, :lay_down]
  :sailor      => [:bind_strap, :mend_with_bow, :free_strap, :untie_bow, :stand_up]
  :chef        => [:lay_down, :uncover, :unwrap_scarf, :bind_strap, :lend_hat]
  :cellist     => [:lay_down, :tie_bow, :give_flower, :free_strap, :open_umbrella]
  :gardener    => [:give_flower, :water_flower, :stand_up, :open_umbrella]
  :tailor      => [:mend_with_bow, :wrap_scarf, :lend_hat, :untie_bow, :free_strap]
  :grandmother => [:wrap_scarf, :tuck_in, :spread_scarf, :open_umbrella, :lend_bear]
  :bride       => [:give_flower, :tie_bow, :water_flower, :untie_bow]
  :guard       => [:remove_glasses, :remove_hat, :shelve_bear, :stand_up, :uncover]
  :climber     => [:stand_up, :bind_strap, :wrap_scarf, :free_strap]
  :tourist     => [:lend_glasses, :lend_hat, :open_umbrella, :lay_down]
  :painter     => [:tie_bow, :unwrap_scarf, :remove_hat, :remove_glasses, :shelve_bear]
}

// This has no factor in common with the number of orders, so multiplying by it shuffles them all
// and merges none. Of such numbers, it's one that gives neighbouring seeds little in common.
const scatter = 1_865_625_071

// Returns the queue of strangers for a seed. A story uses the first seven or more.
//
// The scattered seed is read as digits, each of which picks one of the roles that are left. So two
// seeds have the same first seven only if they differ by a multiple of 16 * 15 * ... * 10.
pub fn queue(seed: u64) -> List<Role> {
  var digits = i128(seed) * scatter, waiting: List<Role> = Role.all, roles = List<Role>()
  for _ in 0..max_laps {
    choices = waiting.size
    roles.push(waiting.remove(Int(digits % choices)))
    digits /= choices
  }

  roles
}
