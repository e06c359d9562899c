// The shape of each meal, in millimeters. Most are modeled with their length along z.
import ./block { Block }
import ./solid { Pair, Solid, box, prism, ring }

pub fn tea_crate() -> Solid { Solid([Block(:pine, box((-25, 25), (-24, 24), (-75, 75)))]) }

pub fn cheese() -> Solid {
  point = ring([(0, -24), (0, 24)], -90)
  rind = ring(rectangle(30, 24), 72) + ring(rectangle(12, 24), 80)
  Solid([Block(:cheese, point + rind)])
}

pub fn quartz() -> Solid {
  column = prism([(38, 0), (19, 30), (-19, 30), (-38, 0), (-19, -30), (19, -30)], (-58, 58))
  Solid([Block(:quartz, column + ring([(8, 0)], 104) + ring([(-6, 4)], -98))])
}

pub fn crushed_crate() -> Solid {
  lid = ring([(0, -6), (70, -6), (70, 46), (0, 46)], 58)
  bottom = ring([(-70, -46), (0, -46), (0, 6), (-70, 6)], -58)
  Solid([Block(:oak, lid + bottom)])
}

pub fn sea_chest() -> Solid {
  Solid([
    Block(:oak, prism([(-26, -34), (26, -34), (42, 0), (-42, 0)], (-66, 66))),
    Block(:gold, prism([(-45, 0), (45, 0), (34, 21), (13, 31), (-13, 31), (-34, 21)], (-70, 70))),
  ])
}

pub fn fluorite() -> Solid {
  waist = ring([(47, 0), (0, 47), (-47, 0), (0, -47)], 0)
  Solid([Block(:fluorite, waist + prism([(0, 0)], (-56, 56)))])
}

// Its two blades are at right angles.
pub fn twisted_wedge() -> Solid {
  Solid([Block(:sandstone, ring(rectangle(44, 3), -88) + ring(rectangle(3, 35), 88))])
}

pub fn anchor() -> Solid {
  Solid([
    Block(:iron, box((-6, 6), (-6, 6), (-76, 70))),
    Block(:oak, box((-8, 8), (-27, 39), (70, 86))),
    Block(:iron, ring(rectangle(11, 9), -76) + ring(rectangle(11, 9), -94) + ring([(0, 0)], -106)),
    anchor_arm(-1),
    anchor_arm(1),
  ])
}

fn anchor_arm(side: Int) -> Block {
  root = prism([(11 * side, -7), (11 * side, 7)], (-93, -77))
  fluke = ring([(40 * side, -12), (40 * side, 12)], -66)
  Block(:iron, root + fluke + ring([(48 * side, 0)], -34))
}

pub fn sofa() -> Solid {
  Solid([
    Block(:velvet, box((-16, 34), (-30, -6), (-70, 70))),
    Block(:velvet, prism([(-30, -30), (-16, -30), (-22, 36), (-36, 34)], (-70, 70))),
    Block(:oak, box((-28, 30), (-33, 8), (70, 84))),
    Block(:oak, box((-28, 30), (-33, 8), (-84, -70))),
  ])
}

// Three crystals grow from a slab of rock, two from one side and one from the other.
pub fn amethyst() -> Solid {
  Solid([
    Block(:iron, prism([(-36, -18), (4, -32), (36, -16), (32, 24), (-30, 26)], (-10, 10))),
    crystal((-15, 2), (-26, 31), 10, 70),
    crystal((15, -2), (42, 14), 10, 52),
    crystal((0, 0), (-4, -56), -10, -78),
  ])
}

// A leaning column, with a point on its end.
fn crystal(foot: Pair, shoulder: Pair, from: Int, to: Int) -> Block {
  tip: Pair = (shoulder.0 + (shoulder.0 - foot.0) / 3, shoulder.1 + (shoulder.1 - foot.1) / 3)
  column = ring(diamond(foot), from) + ring(diamond(shoulder), to)
  Block(:amethyst, column + ring([tip], to + (to - from) / 3))
}

pub fn piano() -> Solid {
  keyboard_end = ring([(-40, -8), (40, -8), (40, 8), (-40, 8)], 56)
  waist = ring([(40, -8), (40, 8)], 10)
  tail = ring([(-40, -8), (-6, -8), (-6, 8), (-40, 8)], -80)
  lid = prism([(-40, 8), (-40, 10)], (-80, 44))
    + prism([(30, 28), (30, 30)], (10, 44))
    + ring([(-5, 18), (-5, 20)], -80)
  Solid([
    Block(:ebony, keyboard_end + waist + tail),
    Block(:ebony, lid),
    Block(:ivory, box((-36, 36), (-6, 0), (56, 74))),
    piano_leg(-28, 46),
    piano_leg(28, 46),
    piano_leg(-24, -66),
  ])
}

fn piano_leg(x: Int, z: Int) -> Block {
  Block(:gold, prism([(x - 5, -8), (x + 5, -8)], (z - 5, z + 5)) + ring([(x, -32)], z))
}

// It's bent in the middle, so neither half can point straight in.
pub fn great_shard() -> Solid {
  knee = ring([(-36, 18), (-4, 2), (36, 14), (28, 52), (-18, 56)], 0)
  Solid([
    Block(
      :sapphire,
      knee + ring([(-48, -16), (-14, -24), (-26, 10)], 120) + ring([(-40, -18)], 170),
    ),
    Block(:sapphire, knee + ring([(10, -24), (44, -12), (22, 12)], -116) + ring([(34, -22)], -166)),
  ])
}

fn rectangle(half_width: Int, half_height: Int) -> List<Pair> {
  (x, y) = (half_width, half_height)
  [(-x, -y), (x, -y), (x, y), (-x, y)]
}

fn diamond(center: Pair) -> List<Pair> {
  (x, y) = center
  [(x - 14, y), (x, y - 14), (x + 14, y), (x, y + 14)]
}
