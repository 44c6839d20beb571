// The parts of the baggage hall that never move.
import markup
import ./geometry { point }
import ./handwriting { write, write_centred }
import ./pencil { box, line, shade, shape }

fn sign(city: Str) -> Html {
  Html.join([
    line("104,140 104,168|246,140 246,168|92,140 118,140|234,140 260,140"),
    box(72.0, 168.0, 206.0, 74.0, :yellow),
    write_centred("Welcome to", point(175.0, 192.0), 0.8),
    write_centred(city.upper_ascii(), point(175.0, 229.0), 1.55),
  ])
}

fn window() -> Html {
  Html.join([
    shade("64,282! 232,282! 232,392! 64,392! z", :sky, 0.4),
    shape("78,320! 84,309 96,308 104,300 118,305 124,312 133,320! z", :white),
    shape("152,361! 149,340! 155,340! 166,355! 210,355 222,361 212,367 165,367 z", :white),
    line("180,363 194,363! 176,372! 172,372! 180,363|174,367 174,374|208,367 208,374"),
    line("176,359 177,359|184,359 185,359|192,359 193,359|200,359 201,359|211,359 216,360"),
    line("64,282! 232,282! 232,392! 64,392! z|143,282 143,392|56,397 240,397"),
    line("64,375 232,374|96,374! 98,357! 94,351! 108,351! 104,357! 106,374", width: 0.9),
  ])
}

// The air vent, whose draught is why an uncovered suitcase shivers on the back straight.
fn vent() -> Html {
  slats = List.filled_by(4, i => "410,{184 + 8 * i} 502,{184 + 8 * i}").join("|")
  Html.join([
    box(402.0, 175.0, 108.0, 42.0, :steel),
    line(slats),
    write("air con.", point(520.0, 203.0), 0.7),
    line("418,226 410,250 417,272 406,300|446,226 442,256 449,284 443,318", :sky, 1.6),
    line("472,226 477,252 472,280 479,308|496,226 505,248 501,270 513,294", :sky, 1.6),
  ])
}

pub fn backdrop(city: Str) -> Html {
  Html.join([line("44,414 300,415 600,413 904,415", width: 0.9), sign(city), window(), vent()])
}

// The lost-property rack, with nothing on it but a jar of water.
pub fn rack() -> Html {
  Html.join([
    shade("42,712 70,706 140,704 215,706 244,712 215,718 140,720 70,718 z", :grey, 0.4),
    box(54.0, 470.0, 7.0, 242.0, :tan),
    box(225.0, 470.0, 7.0, 242.0, :tan),
    box(48.0, 448.0, 190.0, 28.0, :white),
    write_centred("LOST PROPERTY", point(143.0, 469.0), 0.85),
    box(48.0, 552.0, 190.0, 9.0, :tan),
    shade("191,534! 213,534! 212,551! 192,551! z", :sky),
    line("193,522! 190,530 191,551! 213,551! 214,530 211,522! z"),
    line([80, 118, 164, 206].map(x => "{x},561 {x},571 {x + 3},575 {x + 6},571").join("|")),
  ])
}
