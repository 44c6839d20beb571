import ./geometry { Placement, point }
import ./luggage
import ./props
import ./scene { Scene, Spot, Thing }
import ./showings { storylines }
import ./signs
import ./story { Visit }

// The words of a sentence, in small letters and without their punctuation.
fn words_of(sentence: Str) -> List<Text> {
  sentence.lower_ascii().split_in(ascii_set(" .,!?'-")).map(word => Text(word))
}

fn has_any(sentence: Str, words: Str) -> Bool {
  said = words_of(sentence)
  words.words().any(word => said.has(word))
}

// The words that point to a sign, and the thing whose place it tells of.
table pointers(sign: Sign) -> (Str, Thing) {
  :upright         => ("standing stand up feet", :suitcase)
  :lying           => ("lying lie laid collapsed asleep sleep bed rest", :suitcase)
  :bow             => ("bow ribbon tied", :ribbon)
  :worn_handle     => ("handle bow", :ribbon)
  :mended_strap    => ("bandage bandaged mended", :ribbon)
  :torn_strap      => ("strap undone loose", :ribbon)
  :scarf           => ("scarf dressed", :scarf)
  :blanket         => ("tucked covers blanket", :scarf)
  :fragile_label   => ("fragile", :scarf)
  :hat             => ("hat", :hat)
  :dent            => ("dent bump bumped", :hat)
  :umbrella        => ("umbrella under", :umbrella)
  :furled_umbrella => ("umbrella", :umbrella)
  :flower          => ("flower buttonhole", :flower)
  :flower_in_jar   => ("flower", :flower)
  :bear            => ("bear bears visitor", :bear)
  :bear_on_shelf   => ("bear", :bear)
  :glasses         => ("sunglasses disguise sunbathing", :glasses)
  :sad_clasps      => ("clasps", :glasses)
}

table names(thing: Thing) -> Str {
  :suitcase => ""
  :ribbon   => "ribbon bow bandage bandaged knot"
  :scarf    => "scarf blanket covers"
  :hat      => "hat hats nightcap"
  :umbrella => "umbrella umbrellas parasol"
  :flower   => "flower flowers buttonhole"
  :bear     => "bear bears"
  :glasses  => "glasses sunglasses shades"
}

test "a reason points to what was seen, and names nothing else but what's about to be moved" {
  for seen in Sign.all {
    for deed in Deed.all {
      sentence = reason(seen, deed) else continue
      (words, noticed) = pointers(seen)
      expect has_any(sentence, words)
      for thing in Thing.all {
        if has_any(sentence, names(thing)) { expect thing == noticed or thing == deed.to.thing }
      }
    }
  }
}

// Each reason once in every arrangement in which any loop gives it.
fn occasions() -> List<Visit> {
  visits = storylines().flat_map(one_loop => one_loop)
  Map.of(visits, visit => ((visit.reason, visit.found), visit)).values()
}

// Whether a reason speaks of holding, other than by the whole suitcase ("you") or the stranger
// ("I").
fn has_part_holding(words: Str) -> Bool {
  holding = "hold holds holding carry carries carrying manage grip grips hang hangs lean leans"
  words.split_in(ascii_set(".!?")).any(sentence => {
    has_any(sentence, holding) and not has_any(sentence, "you i")
  })
}

test "a thing that's said to hold or be held by a part of the suitcase is drawn at that part" {
  ground = Placement { at: point(0.0, 0.0) }
  held = occasions().filter(visit => {
    is_part = visit.seen is :worn_handle | :torn_strap | :fragile_label | :dent | :sad_clasps
    is_part and has_part_holding(visit.reason)
  })

  untrue = held.filter(visit => {
    angle = F64(luggage.tilt(visit.found.suitcase))
    part = signs.area(visit.seen, ground, angle)
    spot = if visit.deed.to.is_lent { visit.deed.to } else { visit.deed.from }
    props.anchor(spot, ground, angle).at.distance(part.centre) > part.radius
  })

  expect not held.is_empty()
  expect Set.of(untrue.map(visit => (visit.reason, visit.found.suitcase))).keys() == []
}

test "a posture that a reason speaks of is one that the stranger finds or leaves" {
  postures: List<(Spot, Str)> = [
    (:upright, "stand standing feet"),
    (:lying, "lie lying laid collapsed asleep sleep bed bedtime tucked"),
  ]

  for visit in occasions() {
    for (posture, words) in postures {
      if has_any(visit.reason, words) {
        expect visit.found.has(posture) or visit.left().has(posture)
      }
    }
  }
}

// The word that each preposition of place leads to, such as "hat" in "under that heavy hat".
fn places_in(words: Str) -> List<Text> {
  prepositions =
    "on onto upon in into inside under beneath over above below behind beside near by at"

  passed_over = "a an the this that those these your all much poor tired heavy bright"
  words.split_in(ascii_set(".,!?")).flat_map(clause => {
    said = words_of(clause).filter(word => not word.is_empty() and not has_any(word, passed_over))
    List
      .filled_by(said.size, at => at)
      .filter(at => at > 0 and has_any(said[at - 1], prepositions))
      .map(at => said[at])
  })
}

expect places_in("Hat on, and left on the floor under that heavy hat!") == ["floor", "hat"]

// Whether the picture of a scene has the suitcase, or something of its own, in this place. Look at
// the picture before you add one.
fn Scene.bears_out(self, place: Str) -> Bool {
  match place {
    "feet" | "top" => @has(:upright)
    "bed" => @has(:lying)
    "bandage" => @has(:ribbon_on_strap)
    "scarf" => @has(:scarf_wrapped)
    "blanket" | "covers" => @has(:scarf_spread)
    "hat" => @has(:hat_worn)
    "umbrella" | "there" => @has(:umbrella_open)
    "jar" | "water" => @has(:flower_on_rack)
    "shelf" => @has(:bear_on_rack)
    "disguise" => @has(:glasses_worn)
    // The speaker, the suitcase and its parts are always there.
    "me" | "you" | "yourself" | "strap" | "clasps" | "eyes" | "head" | "bump" => true
    // The hall is lit, and on every lap the belt goes through the draught from the vent.
    "lights" | "draught" => true
    // These aren't places, as in "at once" and "tucked in for the night".
    "once" | "now" | "for" | "with" | "love" | "holiday" | "sun" | "something" => true
    else => false
  }
}

test "a place that a reason speaks of is one that the stranger finds or leaves" {
  untrue = occasions().filter(visit => {
    not places_in(visit.reason).all(place => {
      visit.found.bears_out(place) or visit.left().bears_out(place)
    })
  })

  expect Set.of(untrue.map(visit => visit.reason)).keys() == []
}
