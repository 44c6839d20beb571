// The parts of the baggage hall that nobody touches.
import markup
import unicode
import ./carousel
import ./geometry { point }
import ./handwriting { write, write_centred }
import ./pencil { box, line, shade, shape }
import ./track { Tempo }

// How far a name may rise toward "Welcome to". Only an accent makes one taller than this.
const headroom = 29.0

fn welcome_board(city: Str) -> Html {
  name = unicode.upper(city)
  size = min(handwriting.fitted_size(name, 1.55, 190.0), headroom / handwriting.height(name))
  Html.join([
    line("104,140 104,168|246,140 246,168|92,140 118,140|234,140 260,140"),
    box(72.0, 168.0, 206.0, 74.0, :yellow),
    write_centred("Welcome to", point(175.0, 192.0), 0.8),
    write_centred(name, point(175.0, 229.0), size),
  ])
}

fn window() -> Html {
  Html.join([
    shade("64,282! 232,282! 232,392! 64,392! z", :sky, 0.4),
    shape("78,320! 84,309 96,308 104,300 118,305 124,312 133,320! z", :white),
    shape("152,361! 149,340! 155,340! 166,355! 210,355 222,361 212,367 165,367 z", :white),
    line("180,363 194,363! 176,372! 172,372! 180,363|174,367 174,374|208,367 208,374"),
    line("176,359 177,359|184,359 185,359|192,359 193,359|200,359 201,359|211,359 216,360"),
    line("64,282! 232,282! 232,392! 64,392! z|143,282 143,392|56,397 240,397"),
    line("64,375 232,374|96,374! 98,357! 94,351! 108,351! 104,357! 106,374", width: 0.9),
  ])
}

// The air vent, whose draught is why an uncovered suitcase shivers on the back straight.
fn vent(tempo: Tempo) -> Html {
  slats = List.filled_by(4, i => "410,{184 + 8 * i} 502,{184 + 8 * i}").join("|")
  draught = Html.join([
    line("418,226 408,256 412,290 396,336|446,226 441,262 448,300 440,352", :sky, 2.0),
    line("472,226 478,258 473,296 483,344|496,226 508,254 505,286 524,330", :sky, 2.0),
  ])

  Html.join([
    box(402.0, 175.0, 108.0, 42.0, :steel),
    line(slats),
    write("air con.", point(520.0, 203.0), 0.7),
    "<g stroke-dasharray='11 5'>{tempo.sliding_dashes(16.0, carousel.ticks_per_slat)}{draught}</g>",
  ])
}

pub fn backdrop(city: Str, tempo: Tempo) -> Html {
  Html.join([
    line("44,414 300,415 600,413 904,415", width: 0.9),
    welcome_board(city),
    window(),
    vent(tempo),
  ])
}

// The observer's label for the carousel, which goes on its island.
pub fn caption() -> Html {
  Html.join([
    write("fig. 1: the wrong carousel", point(596.0, 538.0), 0.72),
    line("762,556 730,568 660,571|672,564 660,571! 673,577"),
  ])
}

// The lost-property rack, with nothing on it but a jar of water.
pub fn rack() -> Html {
  Html.join([
    shade("42,712 70,706 140,704 215,706 244,712 215,718 140,720 70,718 z", :grey, 0.4),
    box(54.0, 470.0, 7.0, 242.0, :tan),
    box(225.0, 470.0, 7.0, 242.0, :tan),
    box(48.0, 448.0, 190.0, 28.0, :white),
    write_centred("LOST PROPERTY", point(143.0, 469.0), 0.85),
    box(48.0, 552.0, 190.0, 9.0, :tan),
    shade("191,534! 213,534! 212,551! 192,551! z", :sky),
    line("193,522! 190,530 191,551! 213,551! 214,530 211,522! z"),
    line([80, 118, 164, 206].map(x => "{x},561 {x},571 {x + 3},575 {x + 6},571").join("|")),
  ])
}
