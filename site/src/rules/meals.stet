// The menu, roughly from the easiest meal to the hardest.
import json { Json }
import ./fit
import ./pose { Pose, Turn }
import ./shapes
import ./solid { Solid }

pub table Meal  | title: Str {
  tea_crate     | "Tea crate"
  cheese        | "Wedge of cheese"
  quartz        | "Quartz point"
  sea_chest     | "Sea chest"
  anchor        | "Anchor"
  crushed_crate | "Crushed crate"
  twisted_wedge | "Twisted wedge"
  sofa          | "Sofa"
  fluorite      | "Fluorite"
  amethyst      | "Amethyst cluster"
  piano         | "Grand piano"
  great_shard   | "The Great Shard"
}

pub Meal is Json

table shape(meal: Meal) -> Solid {
  :tea_crate     => shapes.tea_crate()
  :cheese        => shapes.cheese()
  :quartz        => shapes.quartz()
  :sea_chest     => shapes.sea_chest()
  :anchor        => shapes.anchor()
  :crushed_crate => shapes.crushed_crate()
  :twisted_wedge => shapes.twisted_wedge()
  :sofa          => shapes.sofa()
  :fluorite      => shapes.fluorite()
  :amethyst      => shapes.amethyst()
  :piano         => shapes.piano()
  :great_shard   => shapes.great_shard()
}

const solids: List<Solid> = Meal.all.map(shape)

pub fn Meal.solid(self) -> read Solid { solids[Int(self)] }

pub fn Meal.fits(self, held: Pose) -> Bool {
  claim result == every corner in @solid().corners { fit.is_inside(held.project(corner)) }

  fit.fits(@solid().corners, held)
}

// These were found by a search for the pose with the most clearance.
pub table stored_pose(meal: Meal) -> Pose {
  :tea_crate     => Pose { up: -531 }
  :cheese        => Pose { turn: Turn { y: -89, w: 996 }, right: 1276, up: -405 }
  :quartz        => Pose { up: -464 }
  :sea_chest     => Pose { up: -184 }
  :anchor        => Pose { turn: Turn { x: 1, w: 100 }, up: -701 }
  :crushed_crate => Pose { turn: Turn { x: 198, y: -224, z: 195, w: 934 }, right: 25, up: -424 }
  :twisted_wedge => Pose { turn: Turn { x: 3, y: -20, z: -77, w: 997 }, right: -61, up: -69 }
  :sofa          => Pose { turn: Turn { x: 924, y: -382, w: 0 }, right: 59, up: -904 }
  :fluorite      => Pose { turn: Turn { x: -652, y: -676, z: -267, w: 216 }, right: -21, up: -119 }
  :amethyst      => Pose { turn: Turn { x: 203, y: -58, z: 47, w: 976 }, right: -22, up: -431 }
  :piano         => Pose { turn: Turn { x: -35, y: -15, z: -83, w: 996 }, right: -26, up: -500 }
  :great_shard   => Pose { turn: Turn { x: -836, y: -539, z: -84, w: 50 }, right: -1664, up: 303 }
}

pub proof fn every_stored_pose_fits(meal: Meal) {
  claim meal.fits(stored_pose(meal))

  fits_if_listed(meal, edible)
}

// A proof can't work out a whole solid, so the build tries each stored pose. However this list is
// made, its type keeps out a meal whose pose doesn't fit.
const edible: List<Edible> = Meal.all.filter_map(try_stored_pose)

type Edible { meal: Meal }
  claim @meal.fits(stored_pose(@meal))

fn try_stored_pose(meal: Meal) -> Edible? {
  if meal.fits(stored_pose(meal)) { Edible { meal } } else { none }
}

proof fn fits_if_listed(meal: Meal, list: [Edible]) {
  require any entry in list { entry.meal == meal }
  claim meal.fits(stored_pose(meal))
}

// A meal arrives askew and nearly broadside, so that it's easy to recognize and looks hopeless.
pub fn Meal.first_pose(self) -> Pose {
  turn = match self {
    :cheese | :sea_chest | :crushed_crate | :great_shard => Turn { x: 24, y: 45, z: 2, w: 86 }
    :sofa => Turn { x: 14, y: -52, z: -4, w: 84 }
    :piano => Turn { x: 17, y: -42, z: -4, w: 89 }
    :anchor | :fluorite => Turn { x: -53, y: 39, z: 6, w: 75 }
    :amethyst => Turn { x: -40, y: 14, z: -26, w: 85 }
    else => Turn { x: 24, y: -45, z: -2, w: 86 }
  }

  Pose { turn }
}
