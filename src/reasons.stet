// Why a stranger who sees one thing does another, in their own words. A reason may only mention the
// sign that was seen, the thing that's about to be moved, and whatever is always in the picture.
import ./scene { Deed, Sign }

pub table reason(seen: Sign, deed: Deed) -> Str? {
  :upright         | :tie_bow        => "Standing so nicely! You get a prize ribbon."
  :upright         | :bind_strap     => "You can't stand about with your strap torn."
  :upright         | :mend_with_bow  => "On your feet with a torn strap? That bow will fix it."
  :upright         | :wrap_scarf     => "Standing up in this draught, with no scarf?"
  :upright         | :lend_hat       => "Up and going out? Not without a hat."
  :upright         | :give_flower    => "Standing there waiting for someone? Take a flower."
  :upright         | :open_umbrella  => "Stand about long enough, and it's bound to rain."
  :upright         | :shelve_bear    => "Standing all by yourself! Too big for a bear now."
  :upright         | :free_strap     => "Up and about! That bandage can come off."
  :upright         | :untie_bow      => "Way up there, that bow will catch on something."
  :upright         | :remove_glasses => "Up already? Shades off, and see where you're going."
  :upright         | :water_flower   => "On your feet all day, and your flower's thirsty."

  :lying           | :mend_with_bow  => "Collapsed! It's the strap. This bow will mend it."
  :lying           | :bind_strap     => "Collapsed! It must be the strap. Hold still."
  :lying           | :tuck_in        => "Fast asleep, and with nothing over you."
  :lying           | :spread_scarf   => "If you're lying down, that scarf is a blanket."
  :lying           | :lend_bear      => "Nobody should go to bed without a bear."
  :lying           | :lend_glasses   => "Lying there sunbathing? Think of your eyes."
  :lying           | :open_umbrella  => "Lying out like that, you'll need some shade."
  :lying           | :remove_hat     => "Having a lie down? No hats in bed."
  :lying           | :untie_bow      => "You'll never sleep with a bow in."
  :lying           | :unwrap_scarf   => "Never sleep in a scarf. You might choke."
  :lying           | :water_flower   => "Laid out with a flower? It's not your funeral."
  :lying           | :remove_glasses => "You'll bend those glasses, lying down."
  :lying           | :free_strap     => "You'll rest better with that strap undone."

  :bow             | :lay_down       => "A bow! Been to a party? You must be worn out."
  :bow             | :stand_up       => "Nobody can see that lovely bow down there."
  :bow             | :mend_with_bow  => "A good ribbon, and a strap that needs it more."
  :bow             | :lend_hat       => "A bow like that deserves a hat."
  :bow             | :give_flower    => "A bow! It must be your birthday."
  :bow             | :lend_bear      => "Tied up like a present, and no present for you?"
  :bow             | :open_umbrella  => "That bow must never get wet."
  :bow             | :remove_hat     => "That hat is upstaging your bow."
  :bow             | :unwrap_scarf   => "A bow and a scarf? You're all knots."
  :bow             | :remove_glasses => "Such a pretty bow. No need to hide behind those."

  :worn_handle     | :stand_up       => "That poor bare handle is meant to go on top."
  :worn_handle     | :lay_down       => "Your handle's worn bare. You've worked enough."
  :worn_handle     | :open_umbrella  => "An empty handle. Here's something to hold."
  :worn_handle     | :lend_bear      => "A handle worn so bare has earned a bear."
  :worn_handle     | :remove_hat     => "Plain handle, fancy hat. Just be yourself."
  :worn_handle     | :water_flower   => "No bow, so the party's over. That goes in water."
  :worn_handle     | :furl_umbrella  => "A worn handle! You're too old to carry umbrellas."
  :worn_handle     | :uncover        => "Handle's free, so you're ready to go. Covers off!"

  :mended_strap    | :stand_up       => "All bandaged? Let's try you on your feet."
  :mended_strap    | :lay_down       => "A bandage! You ought to be lying down."
  :mended_strap    | :give_flower    => "A bandage! Flowers for the patient."
  :mended_strap    | :lend_bear      => "Bandaged, and so brave. Have a bear."
  :mended_strap    | :wrap_scarf     => "Anyone in a bandage must be kept warm."
  :mended_strap    | :shelve_bear    => "Strap's mended, so the bear can go off duty."
  :mended_strap    | :remove_hat     => "A bandage! I'd better check under that hat too."
  :mended_strap    | :remove_glasses => "A bandage? Let me look at your eyes."
  :mended_strap    | :furl_umbrella  => "Bandaged, and made to carry an umbrella!"
  :mended_strap    | :unwrap_scarf   => "A bandage and a scarf? You can hardly breathe."

  :torn_strap      | :lay_down       => "Lie down, before you trip on that strap."
  :torn_strap      | :stand_up       => "Tripped on your strap, did you? Up you get."
  :torn_strap      | :water_flower   => "With that strap loose, you'll drop your flower."
  :torn_strap      | :shelve_bear    => "The bear will get tangled in that strap."
  :torn_strap      | :furl_umbrella  => "A torn strap! You shouldn't be carrying things."
  :torn_strap      | :wrap_scarf     => "Coming undone? A scarf will hold you together."
  :torn_strap      | :lend_glasses   => "Strap hanging out. Best not be recognised."
  :torn_strap      | :unwrap_scarf   => "One loose end is enough. I'll hang up the scarf."

  :scarf           | :lend_hat       => "A scarf's no good without a hat."
  :scarf           | :lay_down       => "A scarf, indoors? You're ill. Lie down."
  :scarf           | :stand_up       => "Scarf on? Then you're ready to go. Up!"
  :scarf           | :open_umbrella  => "Dressed for weather, I see. Take this too."
  :scarf           | :remove_glasses => "A scarf means winter. No need for shades."
  :scarf           | :untie_bow      => "That bow will snag your nice scarf."
  :scarf           | :free_strap     => "The scarf will hold you. No need for this knot."
  :scarf           | :water_flower   => "Scarf weather! The frost will get your flower."
  :scarf           | :tie_bow        => "Lovely scarf. I know just the ribbon for it."

  :blanket         | :lend_bear      => "All tucked in, and no bear?"
  :blanket         | :untie_bow      => "Tucked in with your bow still on!"
  :blanket         | :remove_hat     => "Under the covers, in a hat?"
  :blanket         | :remove_glasses => "Tucked in for the night. Glasses off."
  :blanket         | :lend_glasses   => "Tucked in, under all these bright lights?"
  :blanket         | :tie_bow        => "Tucked up asleep. I'll leave you a surprise."
  :blanket         | :lend_hat       => "A blanket, but no nightcap?"

  :fragile_label   | :lay_down       => "Fragile, it says. You're safer lying down."
  :fragile_label   | :stand_up       => "Fragile, it says, and this way up."
  :fragile_label   | :lend_bear      => "Fragile? So am I. Have a bear."
  :fragile_label   | :free_strap     => "Fragile! And that knot so tight."
  :fragile_label   | :untie_bow      => "Fragile, and someone's tied knots on you."
  :fragile_label   | :bind_strap     => "Fragile, and coming apart at the strap."
  :fragile_label   | :remove_hat     => "Fragile, and under that heavy hat!"
  :fragile_label   | :shelve_bear    => "Fragile, it says. No playing with bears."
  :fragile_label   | :furl_umbrella  => "Fragile! One gust, and that would blow you over."

  :hat             | :give_flower    => "A hat like that needs a buttonhole."
  :hat             | :stand_up       => "A hat! A gentleman, and left lying about."
  :hat             | :lay_down       => "Hat tipped to one side. Siesta, is it?"
  :hat             | :lend_glasses   => "A sun hat! You'll want these as well."
  :hat             | :furl_umbrella  => "With a hat on, you've no need of an umbrella."
  :hat             | :untie_bow      => "A hat and a bow is one too many."
  :hat             | :unwrap_scarf   => "A hat and a scarf? You'll boil."
  :hat             | :uncover        => "Hat on, and still in bed? Covers off!"
  :hat             | :shelve_bear    => "A hat! All grown up. I'll put your bear away."
  :hat             | :free_strap     => "So smart in that hat. The bandage spoils it."

  :dent            | :lay_down       => "What a bump! Lie down at once."
  :dent            | :stand_up       => "A bump! Keep your head up, and it won't swell."
  :dent            | :open_umbrella  => "A dent! Things must keep falling on you."
  :dent            | :lend_bear      => "Bumped your head? A bear helps."
  :dent            | :free_strap     => "The dent's up here. They bandaged the wrong end."
  :dent            | :untie_bow      => "That bow is pulling on your poor bump."
  :dent            | :remove_glasses => "A bump on the head! Look at me. How many fingers?"
  :dent            | :tie_bow        => "With a bow on, nobody will notice that dent."

  :umbrella        | :wrap_scarf     => "Umbrella up? Then it's scarf weather."
  :umbrella        | :remove_glasses => "Shades, under an umbrella? You can't see a thing."
  :umbrella        | :remove_hat     => "Under an umbrella, you can take your hat off."
  :umbrella        | :water_flower   => "No rain will reach your flower under there."
  :umbrella        | :lend_bear      => "There's room for two under that umbrella."
  :umbrella        | :tie_bow        => "Umbrella up. Such a grey day. Have some red."
  :umbrella        | :free_strap     => "Nice and dry under there. Let's air that strap."
  :umbrella        | :untie_bow      => "An umbrella and a bow? That's a lot to carry."

  :furled_umbrella | :lend_glasses   => "Umbrella's put away. The sun must be out."
  :furled_umbrella | :stand_up       => "Umbrella's put away. Rain's over, up you get."
  :furled_umbrella | :lay_down       => "No umbrella to hold now. Have a lie down."
  :furled_umbrella | :unwrap_scarf   => "Umbrella's put away, so the scarf can go too."
  :furled_umbrella | :untie_bow      => "They took your umbrella! Your bow will get wet."
  :furled_umbrella | :lend_hat       => "They took your umbrella? A hat, then."
  :furled_umbrella | :shelve_bear    => "They took your umbrella! The bear will get wet."
  :furled_umbrella | :free_strap     => "No umbrella! A wet knot would never come out."

  :flower          | :stand_up       => "Laid out with a flower? You're not dead yet. Up!"
  :flower          | :lay_down       => "A flower! In love? You'd better lie down."
  :flower          | :tie_bow        => "A flower! Is it a wedding? You need a ribbon."
  :flower          | :bind_strap     => "A flower for your date, and your strap torn!"
  :flower          | :lend_hat       => "A buttonhole! All you lack is the hat."
  :flower          | :unwrap_scarf   => "A flower! It's spring. Off with the scarf."
  :flower          | :free_strap     => "The get-well flower worked. Bandage off."
  :flower          | :shelve_bear    => "A flower! You can't go courting with a bear."
  :flower          | :untie_bow      => "That flower is all the finery you need."

  :flower_in_jar   | :lay_down       => "Flower's in water, so visiting time is over."
  :flower_in_jar   | :stand_up       => "Stand up, and you can see your flower from here."
  :flower_in_jar   | :tie_bow        => "They took your flower? A ribbon won't wilt."
  :flower_in_jar   | :untie_bow      => "Flower's in the jar. Party's over. Bow off."
  :flower_in_jar   | :remove_hat     => "Flower's in the jar. You're staying in. Hat off."
  :flower_in_jar   | :free_strap     => "No flower to hold in now. Let's ease that strap."
  :flower_in_jar   | :lend_bear      => "They took your flower? Here, this one's soft."

  :bear            | :lay_down       => "Got your bear? Then it's bedtime."
  :bear            | :stand_up       => "You have a visitor! Sit up and say hello."
  :bear            | :tuck_in        => "Got your bear? Now you need tucking in."
  :bear            | :spread_scarf   => "That scarf could keep the bear warm too."
  :bear            | :untie_bow      => "That bear will only chew your bow."
  :bear            | :free_strap     => "With a bear to hold you, who needs a bandage?"
  :bear            | :unwrap_scarf   => "A bear is warm enough without a scarf."
  :bear            | :remove_glasses => "Those shades are frightening the bear."
  :bear            | :water_flower   => "Careful. Bears eat flowers."

  :bear_on_shelf   | :stand_up       => "Bear's on the shelf, so it's morning. Up you get."
  :bear_on_shelf   | :lay_down       => "They took your bear? Sleep. It helps."
  :bear_on_shelf   | :uncover        => "Your bear's up already. Rise and shine!"
  :bear_on_shelf   | :wrap_scarf     => "They took your bear? This is a sort of hug."
  :bear_on_shelf   | :give_flower    => "Your bear has left you. I'm so sorry."
  :bear_on_shelf   | :untie_bow      => "Bear's gone home. No need to dress up now."
  :bear_on_shelf   | :free_strap     => "Your bear's gone. Let it all out."

  :glasses         | :lay_down       => "Sunglasses! You're on holiday. Lie back."
  :glasses         | :stand_up       => "Sunglasses! A film star can't be seen lying down."
  :glasses         | :lend_hat       => "Sunglasses? In that much sun, you need a hat."
  :glasses         | :open_umbrella  => "Sunglasses? You'll want a parasol."
  :glasses         | :unwrap_scarf   => "Sunglasses, so it's summer. Scarf off."
  :glasses         | :uncover        => "Sunglasses? You won't tan under a blanket."
  :glasses         | :untie_bow      => "In disguise? That bow will give you away."
  :glasses         | :free_strap     => "Sunbathing? That ribbon will leave a stripe."

  :sad_clasps      | :lend_bear      => "Those clasps look so sad. Have a bear."
  :sad_clasps      | :give_flower    => "Such sad clasps. Would a flower help?"
  :sad_clasps      | :lay_down       => "Look at those tired clasps. Bed."
  :sad_clasps      | :stand_up       => "Such sad clasps. Come on, chin up."
  :sad_clasps      | :tie_bow        => "Those sad clasps! A ribbon will cheer you."
  :sad_clasps      | :untie_bow      => "Such sad clasps. Is that bow too tight?"
  :sad_clasps      | :free_strap     => "Such sad clasps. Does that knot pinch?"
  :sad_clasps      | :uncover        => "Such sad clasps. Moping in bed won't help."

  _                | _               => none
}

// Whether someone who finds what `earlier` left has a reason to do `deed`.
pub fn answers(deed: Deed, earlier: Deed) -> Bool {
  // Things are undone by accident. Nobody simply reverses what the last stranger did.
  claim if result { not deed.undoes(earlier) }

  reason(earlier.leaves, deed) is not none
}
