// The weather is made up as the production goes, so there's no secret to keep or to learn by
// playing ahead.
import ./diary { Weather }
import ./script { Percent }

// How many days ahead a trainee can see the chance of rain.
pub const days_ahead = 3

// Draws the chance of rain for a new day. It averages the season's, and tends to come in spells.
pub fn draw_chance(usual: Percent, day_before: Percent?) -> Percent {
  if day_before is some(chance) and Random.below(3) == 0 { return chance }
  spread = min(usual, 100 - usual)
  usual - spread + Random.below(2 * spread + 1)
}

pub fn draw(chance: Percent) -> Weather {
  claim Random.below.calls.size == 1
  claim last Random.below(sides) returned roll
    and sides == 100
    and (result is :rain) == (roll < chance)

  if Random.below(100) < chance { :rain } else { :dry }
}

test "it rains as often as the outlook says" {
  wet_days = List.filled_by(5_000, _ => draw(30)).count(sky => sky is :rain)
  expect 1_400 <= wet_days <= 1_600
  expect draw(0) is :dry and draw(100) is :rain
}

test "the chance of rain averages the season's" {
  var chance = draw_chance(30, none), total = 0
  for _ in 0..5_000 {
    chance = draw_chance(30, chance)
    total += chance
  }

  expect 28 <= total / 5_000 <= 31
  expect draw_chance(0, none) == 0 and draw_chance(100, none) == 100
}
