// Where everything is between two laps, what can be seen of it, and the kindnesses that change it.

// The suitcase, and the lost property that strangers lend it.
pub type Thing = suitcase | ribbon | scarf | hat | umbrella | flower | bear | glasses

// The ways that each thing can be. A thing that isn't lent is on the rack, so none is ever lost.
pub table Spot     | thing: Thing | is_lent: Bool = false {
  upright          | :suitcase
  lying            | :suitcase
  ribbon_on_rack   | :ribbon
  ribbon_on_handle | :ribbon      | true
  ribbon_on_strap  | :ribbon      | true
  scarf_on_rack    | :scarf
  scarf_wrapped    | :scarf       | true
  scarf_spread     | :scarf       | true
  hat_on_rack      | :hat
  hat_worn         | :hat         | true
  umbrella_on_rack | :umbrella
  umbrella_open    | :umbrella    | true
  flower_on_rack   | :flower
  flower_worn      | :flower      | true
  bear_on_rack     | :bear
  bear_riding      | :bear        | true
  glasses_on_rack  | :glasses
  glasses_worn     | :glasses     | true
}

// What a stranger can notice. Most of the lost property hides some small damage to the suitcase, so
// that taking it away leaves something to see too.
pub type Sign =
  | upright
  | lying
  | bow
  | worn_handle
  | mended_strap
  | torn_strap
  | scarf
  | blanket
  | fragile_label
  | hat
  | dent
  | umbrella
  | furled_umbrella
  | flower
  | flower_in_jar
  | bear
  | bear_on_shelf
  | glasses
  | sad_clasps

// A kindness moves one thing from one spot to another, and leaves a sign for the next stranger.
pub table Deed   | from: Spot        | to: Spot          | leaves: Sign {
  stand_up       | :lying            | :upright          | :upright
  lay_down       | :upright          | :lying            | :lying
  tie_bow        | :ribbon_on_rack   | :ribbon_on_handle | :bow
  untie_bow      | :ribbon_on_handle | :ribbon_on_rack   | :worn_handle
  mend_with_bow  | :ribbon_on_handle | :ribbon_on_strap  | :mended_strap
  bind_strap     | :ribbon_on_rack   | :ribbon_on_strap  | :mended_strap
  free_strap     | :ribbon_on_strap  | :ribbon_on_rack   | :torn_strap
  wrap_scarf     | :scarf_on_rack    | :scarf_wrapped    | :scarf
  unwrap_scarf   | :scarf_wrapped    | :scarf_on_rack    | :fragile_label
  tuck_in        | :scarf_on_rack    | :scarf_spread     | :blanket
  spread_scarf   | :scarf_wrapped    | :scarf_spread     | :blanket
  uncover        | :scarf_spread     | :scarf_on_rack    | :fragile_label
  lend_hat       | :hat_on_rack      | :hat_worn         | :hat
  remove_hat     | :hat_worn         | :hat_on_rack      | :dent
  open_umbrella  | :umbrella_on_rack | :umbrella_open    | :umbrella
  furl_umbrella  | :umbrella_open    | :umbrella_on_rack | :furled_umbrella
  give_flower    | :flower_on_rack   | :flower_worn      | :flower
  water_flower   | :flower_worn      | :flower_on_rack   | :flower_in_jar
  lend_bear      | :bear_on_rack     | :bear_riding      | :bear
  shelve_bear    | :bear_riding      | :bear_on_rack     | :bear_on_shelf
  lend_glasses   | :glasses_on_rack  | :glasses_worn     | :glasses
  remove_glasses | :glasses_worn     | :glasses_on_rack  | :sad_clasps
}

// No kindness turns one thing into another, or leaves it where it was.
claim every deed: Deed { deed.from.thing == deed.to.thing and deed.from != deed.to }

pub fn Deed.undoes(self, other: Deed) -> Bool { @from == other.to and @to == other.from }

// Whether it takes this thing from the rack, and gives it to the suitcase.
pub fn Deed.lends(self, thing: Thing) -> Bool {
  @to.thing == thing and @to.is_lent and not @from.is_lent
}

pub data Scene {
  suitcase: Spot,
  ribbon: Spot = :ribbon_on_rack,
  scarf: Spot = :scarf_on_rack,
  hat: Spot = :hat_on_rack,
  umbrella: Spot = :umbrella_on_rack,
  flower: Spot = :flower_on_rack,
  bear: Spot = :bear_on_rack,
  glasses: Spot = :glasses_on_rack,
}

pub fn Scene.spot(self, thing: Thing) -> Spot {
  match thing {
    :suitcase => @suitcase
    :ribbon => @ribbon
    :scarf => @scarf
    :hat => @hat
    :umbrella => @umbrella
    :flower => @flower
    :bear => @bear
    :glasses => @glasses
  }
}

pub fn Scene.has(self, spot: Spot) -> Bool { @spot(spot.thing) == spot }

pub fn Scene.after(self, deed: Deed) -> Scene {
  // A kindness changes the one thing that it's about, and nothing else.
  claim every thing: Thing {
    result.spot(thing) == if thing == deed.to.thing { deed.to } else { @spot(thing) }
  }

  match deed.to.thing {
    :suitcase => Scene { ..self, suitcase: deed.to }
    :ribbon => Scene { ..self, ribbon: deed.to }
    :scarf => Scene { ..self, scarf: deed.to }
    :hat => Scene { ..self, hat: deed.to }
    :umbrella => Scene { ..self, umbrella: deed.to }
    :flower => Scene { ..self, flower: deed.to }
    :bear => Scene { ..self, bear: deed.to }
    :glasses => Scene { ..self, glasses: deed.to }
  }
}

pub fn Scene.shows(self, sign: Sign) -> Bool {
  // The strap, and the flower that's tucked behind it, are out of sight under the blanket.
  is_strap_in_view = not @has(:scarf_spread)

  match sign {
    :upright => @has(:upright)
    :lying => @has(:lying)
    :bow => @has(:ribbon_on_handle)
    :worn_handle => not @has(:ribbon_on_handle)
    :mended_strap => is_strap_in_view and @has(:ribbon_on_strap)
    :torn_strap => is_strap_in_view and not @has(:ribbon_on_strap)
    :scarf => @has(:scarf_wrapped)
    :blanket => @has(:scarf_spread)
    :fragile_label => @has(:scarf_on_rack)
    :hat => @has(:hat_worn)
    :dent => not @has(:hat_worn)
    :umbrella => @has(:umbrella_open)
    :furled_umbrella => @has(:umbrella_on_rack)
    :flower => is_strap_in_view and @has(:flower_worn)
    :flower_in_jar => @has(:flower_on_rack)
    :bear => @has(:bear_riding)
    :bear_on_shelf => @has(:bear_on_rack)
    :glasses => @has(:glasses_worn)
    :sad_clasps => not @has(:glasses_worn)
  }
}

// A blanket needs a suitcase that's lying down, and mustn't hide anything that was lent.
fn Scene.is_blanket_sensible(self) -> Bool {
  not @has(:scarf_spread)
    or (@has(:lying) and not @has(:ribbon_on_strap) and not @has(:flower_worn))
}

pub fn Scene.allows(self, deed: Deed) -> Bool {
  // Nobody takes a thing from where it isn't.
  claim if result { @has(deed.from) }

  // What a kindness leaves can be seen afterward, and couldn't be seen before.
  claim if result { @after(deed).shows(deed.leaves) and not @shows(deed.leaves) }

  // The suitcase is never tipped over with something balanced on it, which would fall by itself.
  claim if result and @after(deed).suitcase != @suitcase {
    not @has(:umbrella_open) and not @has(:scarf_spread)
  }

  is_loaded = @has(:umbrella_open) or @has(:scarf_spread)
  if deed.to.thing == :suitcase and is_loaded { return false }
  @has(deed.from) and @is_blanket_sensible() and @after(deed).is_blanket_sensible()
}

test "the ribbon has to be on the handle before it can be taken from there" {
  bare = Scene { suitcase: :upright }
  expect not bare.allows(:mend_with_bow)
  expect bare.after(:tie_bow).allows(:mend_with_bow)
  expect bare.after(:tie_bow).after(:mend_with_bow).after(:free_strap) == bare
}

test "only a suitcase that's lying down is tucked in, and then it stays down" {
  expect not Scene { suitcase: :upright }.allows(:tuck_in)
  asleep = Scene { suitcase: :lying }
  expect asleep.allows(:tuck_in)
  expect not asleep.after(:tuck_in).allows(:stand_up)
  expect not asleep.after(:tuck_in).allows(:bind_strap)
}
