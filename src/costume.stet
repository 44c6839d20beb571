// What each person looks like. Clothes are drawn about the hip, and hats about the head's middle.
import markup
import ./cast { Role }
import ./pencil { Colour, box, dot, line, oval, shade, shape }

pub data Costume {
  size: F64 = 1.0,
  // How tall they are at a size of 1, which is more in a hat that a speech bubble has to clear.
  height: F64 = 318.0,
  coat: Colour,
  legs: Colour,
  skirt: Html = "",
  // What's carried on the back, and what's worn over the coat.
  back: Html = "",
  front: Html = "",
  // What's behind the face, and what's over it.
  hair: Html = "",
  hat: Html = "",
  is_smiling: Bool = true,
}

fn short_skirt(colour: Colour) -> Html { shape("-24,-10! 25,-10! 40,66! 0,70 -39,66! z", colour) }

fn long_skirt(colour: Colour) -> Html {
  shape("-24,-10! 25,-10! 38,50 50,128! 0,133 -52,128! -38,50 z", colour)
}

fn apron(colour: Colour) -> Html {
  shape("2,-82! 23,-82! 27,-40 34,48! -2,50! -4,-40 z", colour)
}

fn buttons(colour: Colour) -> Html {
  Html.join([-78.0, -54.0, -30.0].map(y => dot(15.0, y, 2.6, colour)))
}

fn cropped_hair(colour: Colour) -> Html {
  shape("22,-20! 8,-32 -14,-29 -29,-10 -26,12! -15,4! -13,-10! 2,-17 z", colour)
}

fn spectacles() -> Html {
  line("6,-9 12,-3 6,3 0,-3 z|21,-9 27,-3 21,3 15,-3 z|12,-4 15,-4|0,-4 -14,-5", width: 1.1)
}

fn moustache(colour: Colour) -> Html {
  shape("18,8! 8,8 2,14! 11,14 18,11! 24,14 32,12! 26,7 z", colour)
}

fn peaked_cap(colour: Colour) -> Html {
  Html.join([
    cropped_hair(:brown),
    shape("-26,-16! -33,-33 -4,-42 34,-41! 25,-17! z", colour),
    shape("-26,-14! -27,-23! 27,-24! 43,-11! 22,-15! z", :black),
    oval(17.0, -32.0, 5.0, 4.0, :yellow),
  ])
}

fn brimmed_hat(colour: Colour) -> Html {
  Html.join([
    shape("-22,-20! -18,-41 2,-46 20,-40 23,-20! z", colour),
    shape("-44,-13 -22,-24 22,-25 46,-17 22,-15 -20,-13 z", colour),
  ])
}

pub fn of(role: Role) -> Costume {
  match role {
    :pilot => Costume {
      size: 1.03,
      coat: :navy,
      legs: :navy,
      front: Html.join([
        shape("2,-108! 20,-103! 16,-72! z", :white),
        line("13,-102 15,-78", :black, 3.5),
        line("8,-62 25,-62|11,-58 22,-58", :yellow, 2.5),
      ]),
      hat: peaked_cap(:white),
    }
    :child => Costume {
      size: 0.72,
      coat: :orange,
      legs: :sky,
      skirt: short_skirt(:orange),
      back: shape("-22,-92 -44,-86 -50,-50 -42,-30 -22,-32 z", :green),
      hair: shape("-22,-14! -42,-22 -54,-2! -38,2 z|18,-22! 36,-34 50,-20! 36,-14 z", :black),
      hat: cropped_hair(:black),
    }
    :cleaner => Costume {
      size: 0.95,
      coat: :teal,
      legs: :grey,
      skirt: short_skirt(:teal),
      back: Html.join([
        line("-26,10 -52,-150", :tan, 5.0),
        shape("-62,-148! -42,-152! -34,-186! -46,-176! -54,-192! -62,-176! -78,-182! z", :steel),
      ]),
      front: apron(:white),
      hat: shape("25,-16! 10,-33 -16,-29 -30,-6! -45,-8! -38,3! -42,14! -26,8! -12,-10 z", :yellow),
    }
    :nurse => Costume {
      size: 0.97,
      coat: :sky,
      legs: :white,
      skirt: short_skirt(:sky),
      front: Html.join([apron(:white), oval(15.0, -68.0, 4.0, 4.0, :steel)]),
      hair: oval(-31.0, -6.0, 11.0, 11.0, :black),
      hat: Html.join([
        cropped_hair(:black),
        shape("-14,-27! -18,-49! 24,-49! 20,-24! z", :white),
        line("4,-44 4,-31|-3,-37.5 11,-37.5", :red, 4.0),
      ]),
    }
    :nun => Costume {
      size: 0.95,
      coat: :black,
      legs: :black,
      skirt: long_skirt(:black),
      front: Html.join([
        shape("-14,-106! 22,-104! 22,-84 4,-78 -12,-88 z", :white),
        line("17,-72 17,-50|11,-65 23,-65", :yellow, 3.0),
      ]),
      hat: Html.join([
        shape("27,-16! 14,-36 -18,-33 -36,0 -46,58! -16,50! -8,0 z", :black),
        shape("28,-13! 22,-25! -4,-22 -17,0 -13,30! -5,27! -7,2 2,-12 z", :white),
      ]),
    }
    :sailor => Costume {
      coat: :white,
      legs: :blue,
      front: line(
        "-22,-84 23,-84|-24,-64 25,-64|-24,-44 25,-44|-24,-24 25,-24|-23,-4 24,-4",
        :navy,
        5.0,
      ),
      hat: Html.join([
        shape("-15,2! -10,26 10,37 27,24 28,15! 14,22 0,14 z", :orange),
        cropped_hair(:orange),
        oval(0.0, -46.0, 6.0, 6.0, :red),
        shape("-24,-20! -31,-34 0,-42 31,-36 23,-21! z", :white),
        line("-23,-22 22,-23", :navy, 5.0),
      ]),
    }
    :chef => Costume {
      height: 350.0,
      coat: :white,
      legs: :grey,
      front: Html.join([buttons(:graphite), shape("-10,-109! 20,-106! 24,-88! 10,-97! z", :red)]),
      hat: Html.join([
        cropped_hair(:black),
        moustache(:black),
        shape("-22,-20! -22,-42! -34,-56 -18,-69! 0,-78 16,-69! 34,-58 21,-42! 21,-21! z", :white),
        line("-21,-32 21,-33|-8,-40 -10,-56|8,-40 9,-57", width: 0.8),
      ]),
    }
    :cellist => Costume {
      size: 1.02,
      coat: :plum,
      legs: :black,
      back: Html.join([
        shape(
          "-38,-178 -49,-170 -49,-112! -70,-92 -64,-54! -78,-16 -48,16 -16,-12 -22,-92 -34,-112! -32,-166 z",
          :brown,
        ),
        line("-42,-168 -45,-8|-58,-50 -60,-34 -56,-20", width: 1.0),
      ]),
      front: shape("5,-109! 5,-97! 25,-107! 25,-95! z", :white),
      hair: shape(
        "10,-34 -12,-44! -22,-34! -42,-30! -36,-16! -48,-2! -36,6! -36,22! -14,18 z",
        :steel,
      ),
      hat: cropped_hair(:steel),
    }
    :gardener => Costume {
      size: 0.98,
      coat: :straw,
      legs: :green,
      back: Html.join([
        line("-24,10 -54,-140", :tan, 4.0),
        line(
          "-72,-152! -70,-137! -38,-143! -41,-158|-60,-139 -63,-155|-49,-141 -52,-157",
          width: 2.2,
        ),
      ]),
      front: Html.join([
        apron(:green),
        shape("10,-30! 22,-30! 17,-6! z", :orange),
        line("16,-30 12,-44|16,-30 19,-45", :yellow, 2.0),
      ]),
      hat: Html.join([cropped_hair(:grey), brimmed_hat(:green)]),
    }
    :tailor => Costume {
      coat: :brown,
      legs: :grey,
      front: Html.join([
        shape("2,-108! 21,-103! 17,-62! z", :white),
        line("-6,-106 6,-86 8,-22|18,-104 25,-80 26,-38", :yellow, 5.0),
        line("5,-70 8,-70|6,-56 9,-56|6,-42 9,-42|6,-28 9,-28", width: 0.8),
      ]),
      hat: Html.join([
        shape("-10,-14! -25,-16 -30,0 -25,13! -15,4 z", :grey),
        spectacles(),
        moustache(:grey),
      ]),
    }
    :grandmother => Costume {
      size: 0.86,
      coat: :pink,
      legs: :tan,
      skirt: short_skirt(:plum),
      front: shape("-20,-104 4,-110 22,-100! 24,-66! 8,-80! -30,-44! z", :plum),
      hair: Html.join([
        line("-38,-48 -2,-34|-34,-26 -12,-56"),
        oval(-19.0, -35.0, 13.0, 12.0, :white),
      ]),
      hat: Html.join([cropped_hair(:white), spectacles()]),
    }
    :bride => Costume {
      size: 0.98,
      coat: :white,
      legs: :white,
      skirt: Html.join([
        long_skirt(:white),
        line("-46,104 -22,114 0,104 24,114 45,104|-8,10 -16,90|12,10 20,90", width: 0.7),
      ]),
      front: line("-24,-14 25,-14", :pink, 6.0),
      hair: shape("-8,-32! -40,-12 -62,50 -70,112! -48,102! -30,112! -22,20 z", :white),
      hat: Html.join([
        cropped_hair(:orange),
        oval(-10.0, -31.0, 5.0, 5.0, :pink),
        oval(2.0, -33.0, 5.0, 5.0, :white),
        oval(13.0, -29.0, 5.0, 5.0, :pink),
      ]),
    }
    :guard => Costume {
      size: 1.05,
      coat: :grey,
      legs: :black,
      front: Html.join([
        shade("-23,-88! 24,-88! 25,-22! -24,-22! z", :yellow),
        line("-23,-40 25,-40", :white, 5.0),
        box(-25.0, -14.0, 50.0, 10.0, :black),
        box(12.0, -92.0, 9.0, 18.0, :black),
      ]),
      hat: Html.join([peaked_cap(:black), moustache(:brown)]),
    }
    :climber => Costume {
      coat: :red,
      legs: :brown,
      back: Html.join([
        shape("-20,-108 -54,-108 -62,-60 -56,-14 -22,-14 z", :blue),
        oval(-44.0, -119.0, 16.0, 13.0, :green),
        line("-56,-84 -44,-60 -56,-34 -70,-58 z|-56,-78 -49,-60 -57,-40 -65,-58 z", :orange, 2.5),
      ]),
      hat: Html.join([
        cropped_hair(:straw),
        oval(-4.0, -47.0, 7.0, 7.0, :white),
        shape("-29,-10! -22,-33 0,-42 20,-33 27,-16! z", :teal),
        line("-27,-18 25,-23", :white, 3.0),
      ]),
    }
    :tourist => Costume {
      size: 0.98,
      coat: :orange,
      legs: :straw,
      front: Html.join([
        Html.join(
          [(-14.0, -80.0), (-12.0, -36.0), (10.0, -14.0), (-16.0, -6.0)].map(
            ((x, y)) => dot(x, y, 4.5, :white)
          )
        ),
        line("2,-106 14,-68|19,-103 32,-68"),
        box(9.0, -68.0, 28.0, 19.0, :black),
        oval(26.0, -58.0, 6.0, 6.0, :sky),
      ]),
      hat: Html.join([
        cropped_hair(:brown),
        shape("-35,-7! -24,-21! -19,-39! 17,-40! 23,-23! 36,-12! 0,-15 z", :white),
      ]),
    }
    :painter => Costume {
      coat: :steel,
      legs: :navy,
      skirt: shape("-24,-10! 25,-10! 32,40! -31,40! z", :steel),
      back: shape("-26,-104! -44,-108! -56,-8! -36,-4! z", :white),
      front: Html.join([
        dot(14.0, -70.0, 4.0, :red),
        dot(18.0, -40.0, 5.0, :blue),
        dot(-12.0, -20.0, 4.0, :yellow),
        dot(10.0, -10.0, 3.0, :green),
      ]),
      hair: shape("-10,-20 -32,-12 -36,28! -10,26! z", :black),
      hat: Html.join([
        cropped_hair(:black),
        shape("22,-22 20,-37 -8,-42 -38,-26 -30,-15 0,-22 z", :red),
        line("-4,-42 -5,-49", :red, 3.0),
      ]),
    }
  }
}

// The suitcase's owner, whose coat is the same colour as the suitcase.
pub fn owner(coat: Colour) -> Costume {
  Costume {
    coat,
    legs: :grey,
    skirt: short_skirt(coat),
    front: buttons(:graphite),
    hat: cropped_hair(:black),
    is_smiling: false,
  }
}

test "every role has a costume of its own" {
  expect Set.of(Role.all.map(role => Text(of(role).hat.text()))).size == Role.all.size
}
