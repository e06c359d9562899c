// How measurements are put to the player.
import ./rules/belly { Belly, Swallowed }
import ./rules/meals { Meal }
import ./rules/score

// A length that would round to zero is spelled out, so that nothing sticks out by "0.0 mm".
pub fn millimeters(length: F64) -> Text {
  if length < 0.1 { "under 0.1 mm" } else { "{length.to_fixed(1)} mm" }
}

expect millimeters(0.04) == "under 0.1 mm"
expect millimeters(8.26) == "8.3 mm"

pub fn sticking_out(corners: Int, overhang: F64) -> Text {
  if corners == 1 { return "1 corner sticks out, by {millimeters(overhang)}" }
  "{corners} corners stick out, the worst by {millimeters(overhang)}"
}

expect sticking_out(1, 2.0) == "1 corner sticks out, by 2.0 mm"
expect sticking_out(3, 12.5) == "3 corners stick out, the worst by 12.5 mm"

pub fn from_tenths(count: score.Tenths) -> Text { millimeters(F64(count) / 10.0) }

expect [0, 1, 41].map(from_tenths) == ["under 0.1 mm", "0.1 mm", "4.1 mm"]

pub fn clearance_text(item: Swallowed) -> Text {
  from_tenths(score.clearance(item.meal, item.pose))
}

pub table stars(count: score.Stars) -> Str {
  0    => "no stars yet"
  1    => "one star"
  2    => "two stars"
  else => "three stars"
}

pub fn total_stars(eaten: Belly) -> Text {
  "{eaten.total_stars()} of {Meal.all.size * score.most_stars} stars"
}
