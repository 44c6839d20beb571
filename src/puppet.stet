// Draws a person in costume, and animates them through a pose for each tick.
import markup
import random { Rng }
import ./costume { Costume }
import ./figure { Limb, Pose }
import ./geometry { Point, point }
import ./pencil { Colour, dot, line, oval, placed, shade, shape }
import ./track { Tempo }

pub fn any_skin(edit rng: Rng) -> Colour {
  skins: List<Colour> = [:peach, :peach, :tan, :brown]
  skins[rng.below(skins.size)]
}

// `number` has to differ for each person in a file, since their limbs' ids are made from it.
pub data Puppet { number: Int, costume: Costume, skin: Colour }

fn Puppet.head(self) -> Html {
  face = Html.join([
    @costume.hair,
    shape("0,-29 20,-21 28,-4! 35,6! 27,9! 19,24 0,29 -20,21 -28,0 -20,-21 z", @skin),
    shade("-3,8 2,5 7,9 2,13 z", :pink, 0.8),
    dot(6.0, -3.0, 2.3),
    dot(21.0, -3.0, 2.3),
    line("2,-10 9,-12|18,-12 24,-10"),
    line(if @costume.is_smiling { "10,16 15,19 21,16" } else { "9,20 15,16 21,19" }),
    @costume.hat,
  ])

  // Smaller people's heads aren't smaller in proportion.
  placed(face, point(3.0, -27.0), scale: 1.0 / @costume.size.sqrt())
}

pub fn hand(skin: Colour) -> Html { oval(0.0, 0.0, 9.0, 8.5, skin) }

// A sleeve or a trouser leg is one line drawn twice: wide in pencil, then narrower in colour.
fn limb(id: Int, poses: [Limb], colour: Colour, width: F64, tip: Html, tempo: Tempo) -> Html {
  joints = tempo.jointed(poses.map(limb => [limb.root, limb.bend, limb.end]))
  """
    <g stroke-width='{width + 2.4}'><g id='limb{id}'>{joints}</g></g><use href='#limb{id}' stroke='url(#{colour.name})' stroke-width='{width}'/>
    {tempo.moved(tip, poses.map(limb => limb.end))}
    """
}

// The person stands on the line y = 0.
pub fn Puppet.animate(self, poses: [Pose], tempo: Tempo) -> Html {
  bones = poses.map(pose => pose.skeleton())
  hips = bones.map(bone => bone.hip)
  leans = bones.map(bone => bone.lean)
  palm = hand(@skin)
  shoe = shape("-11,-5! 8,-5 23,3 22,10! -11,10! z", :black)
  coat = shape("-24,8! -25,-56 -20,-98 0,-109 20,-98 26,-56 25,8! z", @costume.coat)
  head =
    placed(tempo.turned(@head(), poses.map(pose => pose.nod)), point(0.0, -figure.torso_length))
  torso = tempo.turned(Html.join([@costume.back, coat, @costume.front, head]), leans)

  // A skirt gathers as its wearer crouches, and doesn't go through the floor.
  skirt = tempo.scaled(@costume.skirt, hips.map(hip => point(1.0, hip.y / figure.standing_hip.y)))

  id = 4 * @number
  body = Html.join([
    limb(id, bones.map(bone => bone.far_arm), @costume.coat, 14.0, palm, tempo),
    limb(id + 1, bones.map(bone => bone.far_leg), @costume.legs, 18.0, shoe, tempo),
    limb(id + 2, bones.map(bone => bone.near_leg), @costume.legs, 18.0, shoe, tempo),
    tempo.moved(Html.join([skirt, torso]), hips),
    limb(id + 3, bones.map(bone => bone.near_arm), @costume.coat, 14.0, palm, tempo),
  ])

  size = @costume.size
  shadow = shade("-46,6 -26,1 0,0 30,1 52,6 30,11 0,12 -26,11 z", :grey, 0.4)
  facing =
    tempo.scaled(Html.join([shadow, body]), poses.map(pose => point(pose.facing * size, size)))
  tempo.moved(facing, poses.map(pose => point(pose.x, 0.0)))
}

test "each limb has an id of its own" {
  nurse = Puppet { number: 2, costume: costume.of(:nurse), skin: :tan }
  drawing = nurse.animate([Pose { x: 0.0 }], track.usual_tempo)
  for id in 8..12 { expect drawing.text().count("id='limb{id}'") == 1 }
}
