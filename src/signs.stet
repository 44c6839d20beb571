// Where on the page a stranger sees each sign.
import ./geometry { Placement, Point, point }
import ./props
import ./scene { Sign, Spot }

pub data Area { centre: Point, radius: F64 }

// The spot that a sign is at or near, how far from that it is, and its radius.
table whereabouts(sign: Sign) -> (Spot, Point, F64) {
  :upright or :lying       => (:upright, point(0.0, -6.0), 98.0)
  :bow or :worn_handle     => (:ribbon_on_handle, point(2.0, 2.0), 36.0)
  :mended_strap            => (:ribbon_on_strap, point(0.0, 2.0), 34.0)
  :torn_strap              => (:ribbon_on_strap, point(-16.0, 12.0), 46.0)
  :scarf or :fragile_label => (:upright, point(0.0, -12.0), 58.0)
  :blanket                 => (:upright, point(0.0, 22.0), 76.0)
  :hat                     => (:hat_worn, point(0.0, -7.0), 44.0)
  :dent                    => (:hat_worn, point(-1.0, 0.0), 27.0)
  :umbrella                => (:umbrella_open, point(0.0, -44.0), 84.0)
  :furled_umbrella         => (:umbrella_on_rack, point(0.0, -50.0), 62.0)
  :flower                  => (:flower_worn, point(0.0, -34.0), 34.0)
  :flower_in_jar           => (:flower_on_rack, point(0.0, -22.0), 50.0)
  :bear                    => (:bear_riding, point(0.0, 1.0), 42.0)
  :bear_on_shelf           => (:bear_on_rack, point(0.0, 1.0), 42.0)
  :glasses or :sad_clasps  => (:glasses_worn, point(0.0, 0.0), 42.0)
}

// The suitcase stands on `ground`, at this angle.
pub fn area(sign: Sign, ground: Placement, angle: F64) -> Area {
  (spot, offset, radius) = whereabouts(sign)
  Area { centre: props.anchor(spot, ground, angle).locate(offset), radius }
}
