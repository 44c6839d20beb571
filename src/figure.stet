// A person as a jointed puppet. A pose says where they stand and where their hand is, and the rest
// of the body follows from that.
//
// Joints are in the puppet's own space: an adult who faces right, with the floor at y = 0.
import math { pi }
import ./geometry { Point, point }

pub const torso_length = 108.0
const leg_length = 144.5
const arm_length = 124.0

// People bend before they have to straighten their arm completely.
const easy_reach = 118.0

pub const standing_hip = point(0.0, -150.0)
const shoulder_on_torso = point(0.0, -96.0)

pub const hand_at_rest = point(4.0, -130.0)

// The length of a step.
pub const stride = 84.0

pub data Pose {
  x: F64,
  // 1 faces right and -1 left. In between, the puppet is turning round.
  facing: F64 = 1.0,
  hand: Point = hand_at_rest,
  // How far the other hand has come to help, from 0 to 1.
  helping: F64 = 0.0,
  // How many steps into a walk they are, and how fully they're walking, from 0 to 1.
  steps: F64 = 0.0,
  pace: F64 = 0.0,
  // How far the head is bowed, in degrees.
  nod: F64 = 0.0,
}

// Three joints, from the body outward.
pub data Limb { root: Point, bend: Point, end: Point }

pub data Skeleton {
  hip: Point,
  lean: F64,
  near_arm: Limb,
  far_arm: Limb,
  near_leg: Limb,
  far_leg: Limb,
}

// `side` is 1 for an elbow and -1 for a knee, which bend opposite ways.
fn limb(root: Point, end: Point, length: F64, side: F64) -> Limb {
  span = end.minus(root)
  slack = max(length * length - span.length() * span.length(), 0.0).sqrt() / 2.0
  Limb { root, bend: root.toward(end, 0.5).plus(span.unit().turned(90.0 * side).times(slack)), end }
}

// How far someone leans, in degrees, toward a place that their arm alone can't get to.
fn lean_toward(hand: Point) -> F64 {
  wanted = hand.minus(standing_hip.plus(shoulder_on_torso))
  shortfall = wanted.unit().times(max(wanted.length() - easy_reach, 0.0))
  ((shortfall.x + 0.6 * max(shortfall.y, 0.0)) / torso_length).clamp(-0.2, 0.75).asin().to_degrees()
}

// How far they then crouch to reach it. It's negative if they stand on tiptoe.
fn crouch_toward(hand: Point, shoulder: Point) -> F64 {
  wanted = hand.minus(shoulder)
  in_reach = max(easy_reach * easy_reach - wanted.x * wanted.x, 900.0).sqrt()
  (wanted.y.sign() * max(wanted.y.abs() - in_reach, 0.0)).clamp(-14.0, 70.0)
}

pub fn Pose.skeleton(self) -> Skeleton {
  (swing, lift) = ((@steps * pi).sin() * @pace, (@steps * pi).cos() * @pace)
  lean = lean_toward(@hand) + 3.0 * @pace
  spine = shoulder_on_torso.turned(lean)
  crouch = crouch_toward(@hand, standing_hip.plus(spine))
  hip = standing_hip.plus(point(0.0, crouch + 6.0 * swing * swing))
  shoulder = hip.plus(spine)

  // The near arm only swings while it has nothing else to do.
  idleness = max(1.0 - @hand.distance(hand_at_rest) / 30.0, 0.0)
  hand = @hand.plus(point(-28.0 * swing * idleness, 0.0))
  hanging = shoulder.plus(point(12.0 + 28.0 * swing, 116.0))
  far_hand = hanging.toward(@hand.plus(point(6.0, -14.0)), @helping)

  ankle = -6.0 + min(crouch, 0.0)
  near_foot = point(-8.0 + swing * stride / 2.0, ankle - 14.0 * max(lift, 0.0))
  far_foot = point(9.0 - swing * stride / 2.0, ankle - 14.0 * max(-lift, 0.0))
  Skeleton {
    hip,
    lean,
    near_arm: limb(shoulder, hand, arm_length, 1.0),
    far_arm: limb(shoulder.plus(point(6.0, 0.0)), far_hand, arm_length, 1.0),
    near_leg: limb(hip.plus(point(-8.0, 0.0)), near_foot, leg_length, -1.0),
    far_leg: limb(hip.plus(point(9.0, 0.0)), far_foot, leg_length, -1.0),
  }
}

// How far to stand from something at this height, to handle it. A high thing needs one to be close.
pub fn working_distance(y: F64) -> F64 {
  rise = max(standing_hip.y + shoulder_on_torso.y - y - 10.0, 0.0)
  (easy_reach * easy_reach - rise * rise).clamp(50.0 * 50.0, 105.0 * 105.0).sqrt()
}

// The arm's length as a multiple of what it should be. It's over 1 if the hand is out of reach.
pub fn Skeleton.stretch(self) -> F64 {
  (@near_arm.root.distance(@near_arm.bend) + @near_arm.bend.distance(@near_arm.end)) / arm_length
}

test "someone at rest stands straight" {
  skeleton = Pose { x: 0.0 }.skeleton()
  expect skeleton.lean == 0.0 and skeleton.hip == standing_hip
}

test "a hand gets to anywhere from knee to head height without stretching the arm" {
  hand = point(F64(each(4..=11) * 10), F64(each(6..=29) * -10))
  skeleton = Pose { x: 0.0, hand }.skeleton()
  expect skeleton.near_arm.end == hand
  expect 0.999 < skeleton.stretch() < 1.001
  expect skeleton.near_leg.bend.x >= skeleton.near_leg.root.x
}
