import ./scene { Thing }

// The words of a sentence, in small letters and without their punctuation.
fn words_of(sentence: Str) -> List<Text> {
  sentence.lower_ascii().split_in(ascii_set(" .,!?'-")).map(word => Text(word))
}

fn has_any(sentence: Str, words: Str) -> Bool {
  said = words_of(sentence)
  words.words().any(word => said.has(word))
}

// The words that point to a sign, and the thing whose place it tells of.
table pointers(sign: Sign) -> (Str, Thing) {
  :upright         => ("standing stand up feet", :suitcase)
  :lying           => ("lying lie laid collapsed asleep sleep bed rest", :suitcase)
  :bow             => ("bow ribbon tied", :ribbon)
  :worn_handle     => ("handle bow", :ribbon)
  :mended_strap    => ("bandage bandaged mended", :ribbon)
  :torn_strap      => ("strap undone loose", :ribbon)
  :scarf           => ("scarf dressed", :scarf)
  :blanket         => ("tucked covers blanket", :scarf)
  :fragile_label   => ("fragile", :scarf)
  :hat             => ("hat", :hat)
  :dent            => ("dent bump bumped", :hat)
  :umbrella        => ("umbrella under", :umbrella)
  :furled_umbrella => ("umbrella", :umbrella)
  :flower          => ("flower buttonhole", :flower)
  :flower_in_jar   => ("flower", :flower)
  :bear            => ("bear bears visitor", :bear)
  :bear_on_shelf   => ("bear", :bear)
  :glasses         => ("sunglasses disguise sunbathing", :glasses)
  :sad_clasps      => ("clasps", :glasses)
}

table names(thing: Thing) -> Str {
  :suitcase => ""
  :ribbon   => "ribbon bow bandage bandaged knot"
  :scarf    => "scarf blanket covers"
  :hat      => "hat hats nightcap"
  :umbrella => "umbrella parasol"
  :flower   => "flower flowers buttonhole"
  :bear     => "bear bears"
  :glasses  => "glasses sunglasses shades"
}

test "a reason points to what was seen, and names nothing else but what's about to be moved" {
  for seen in Sign.all {
    for deed in Deed.all {
      sentence = reason(seen, deed) else continue
      (words, noticed) = pointers(seen)
      expect has_any(sentence, words)
      for thing in Thing.all {
        if has_any(sentence, names(thing)) { expect thing == noticed or thing == deed.to.thing }
      }
    }
  }
}
