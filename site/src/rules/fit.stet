// Judges a solid's head-on outline against the mouth.
import ./mouth { Point, is_in_mouth, lips, sticks_out }
import ./pose { Corner, Pose }

pub spec fn is_inside(point: Point) -> Bool { is_in_mouth(point.x, point.y, point.scale) }

pub fn fits(corners: [Corner], held: Pose) -> Bool {
  claim result == every corner in corners { is_inside(held.project(corner)) }

  corners.all(corner => not sticks_out(held.project(corner)))
}

// The corners to flag, which are all those that stick out and no others.
pub fn flagged(corners: [Corner], held: Pose) -> List<Corner> {
  claim result == corners.filter(corner => not is_inside(held.project(corner)))

  // The player is never refused without being shown why.
  claim result.is_empty() == fits(corners, held)

  corners.filter(corner => sticks_out(held.project(corner)))
}

// A gap is measured in hundredths of a millimeter, rounded down.
pub type Hundredths = Int

// The gap between one corner and one lip.
pub data Gap { corner: Corner, lip: mouth.Lip, width: Hundredths }

// Where a solid has the least room. If it doesn't fit, that gap's width is negative.
pub fn narrowest_gap(corners: [Corner], held: Pose) -> Gap {
  require not corners.is_empty()
  claim corners.has(result.corner) and lips.has(result.lip)
  claim result.width == result.lip.gap_to(held.project(result.corner))
  claim every corner in corners {
    every lip in lips { result.width <= lip.gap_to(held.project(corner)) }
  }

  claim (result.width >= 0) == fits(corners, held)

  var narrowest = gap_at(corners[0], held)
  for corner in corners {
    gap = gap_at(corner, held)
    if gap.width < narrowest.width { narrowest = gap }
  }

  narrowest
}

fn gap_at(corner: Corner, held: Pose) -> Gap {
  point = held.project(corner)
  lip = lips.min_by(it => it.gap_to(point)) else panic("the mouth has lips")
  Gap { corner, lip, width: lip.gap_to(point) }
}

// How far the worst corner is from the mouth, in millimeters, or 0 if none sticks out.
pub fn overhang(corners: [Corner], held: Pose) -> F64 {
  points = flagged(corners, held).map(corner => held.project(corner).vector())
  points.map(point => (point - mouth.nearest_on_lips(point)).length()).max() else 0.0
}
