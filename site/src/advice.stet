// The words that help a player read the creek.
import ./rules/creek { Creek, fast, slow }
import ./rules/grid { Cell, column_of, columns, waterline }
import ./rules/lodge { Outcome }
import ./rules/season { Season, flood_day, mudballs }
import ./rules/standing { Marker, Reasons, Standing, WishOutcome }
import ./rules/wishes { Wish }

pub const rope_warning = "Roped off. Only the creek may build this near a stake."

pub const thrown_inside_rope =
  "You've thrown a mudball where that wish has a rope, so it needs a new season."

pub fn describe_spot(creek: Creek, cell: Cell) -> Text {
  if creek.is_grassy(cell) { return "Grass. Mud would be wasted here." }
  depth = creek.water.level - creek.silt.bed[cell]
  if depth <= 0 { return "Dry ground. Mud here makes it firmer." }

  deep = "{depth.with_noun("grain", "grains")} deep"
  speed = creek.current.speed(cell)
  if speed > fast { return "Fast water, {deep}. It lifts silt." }
  if speed < slow { return "Slow water, {deep}. It drops silt." }
  "Steady water, {deep}. It carries silt by."
}

pub fn name_of(marker: Marker, wish: Wish) -> Str {
  if marker.is_buoy() { return "Buoy" }
  if wish.stakes.size == 1 { return "Stake" }
  if marker.cell == wish.stakes[0] { "Upstream stake" } else { "Downstream stake" }
}

pub fn describe_standing(standing: Standing) -> Text {
  match standing {
    :on_island => "on the island"
    :off_island => "dry, but not on the island"
    :under_water(grains) => "{grains.with_noun("grain", "grains")} under water"
    :afloat => "afloat"
    :aground => "aground"
  }
}

pub fn describe_reasons(reasons: Reasons, wish: Wish) -> Text {
  var sentences = List<Text>()
  if reasons.missing is some(missing) { sentences.push("The lodge is {missing} sq ft short.") }
  for marker in reasons.unmet {
    name = name_of(marker, wish).lower_ascii()
    sentences.push("The {name} is {describe_standing(marker.standing)}.")
  }

  sentences.join(" ")
}

pub fn advice_for(season: Season, is_wish_new: Bool = false) -> Text {
  if season.outcome() is some(outcome) {
    return farewell(outcome, season.wish_outcome(), runs_off_the_picture(season.island))
  }

  if season.day == flood_day {
    return "Here comes the flood! Only what's dry after it will count."
  }

  if season.phase is :aiming {
    if is_wish_new and season.wish is some(wish) { return explanation_of(wish) }
    if has_lost_ground(season) {
      return "The island has shrunk! Fast water may be cutting it up, or it may have touched a bank."
    }

    if season.throws.last() is some(cell) and season.creek.silt.bed[cell] < waterline {
      return "That one went under. Throw another on top, or try slower, shallower water."
    }

    if season.day > 1 and season.island.is_empty() {
      return "Ground that touches a bank is no island. Try farther out."
    }
  }

  if season.weather() is :rain {
    return "Rain today. The creek will run high and muddy, and pile the sand higher."
  }

  if season.day == 1 and season.wish is some(wish) { return explanation_of(wish) }
  tip_on(season.day)
}

// Whether the island is less than two thirds of what it was yesterday morning.
fn has_lost_ground(season: Season) -> Bool {
  before = season.snapshots.last_where(snapshot => snapshot.day == season.day - 2) else return false
  before.island.size >= 20 and 3 * season.island.size < 2 * before.island.size
}

fn runs_off_the_picture(island: [Cell]) -> Bool {
  island.any(cell => column_of(cell) == 0 or column_of(cell) == columns - 1)
}

table farewell(outcome: Outcome, wish: WishOutcome?, runs_off: Bool) -> Str {
  :built(_) | some(:granted)   | _     => "Dry feet at last, and just where I wished. Thank you!"
  :built(_) | some(:denied(_)) | _     => "It's a fine lodge, but not quite the island I wished for. Shall we try again?"
  :built(_) | none             | true  => "Dry feet at last, on an island that runs right out of sight. Thank you!"
  :built(_) | none             | false => "Dry feet at last, and water on every side. Thank you!"
  :short(_) | _                | _     => "Not this year. Try short rows of lumps across the stream, one behind another, with gaps for sand."
}

table explanation_of(wish: Wish) -> Str {
  :long_tail      => "I wish for an island that trails down to the stake. No mudball may be thrown inside the rope, so build upstream and let the sand drift in."
  :stem_to_stern  => "I wish for one long island, from stake to stake. No mudball may be thrown inside the ropes, but sand gathers ahead of a lump as well as behind it."
  :against_stream => "I wish for an island that reaches up to the stake. No mudball may be thrown inside the rope, but sand gathers ahead of a lump as well as behind it."
  :front_door     => "I wish for an island at the stake, with the buoy afloat by my front door. No mudball may be thrown inside the rope, so let the sand drift in."
  :below_neck     => "I wish for an island at the stake below the narrows, with the buoy still afloat. No mudball may be thrown inside the rope, so let the sand drift in."
  :in_neck        => "I wish for an island at the stake, where the creek is fiercest. No mudball may be thrown inside the rope, so shelter it from upstream."
}

table tip_on(day: Int) -> Str {
  1               => "Start far from both banks and well upstream, so that sand has room to gather behind the lump."
  2..=3           => "The water slows behind a lump, and drops its silt. A wider lump shelters a wider bar."
  4..=7           => "Leave a gap behind each row of lumps. The creek will fill it in for free."
  8..=12          => "Pale water is shallow, so a mudball there makes more dry ground."
  13..=16         => "Keep a channel open on each side. If my island touches a bank, the mink can walk over."
  season.mudballs => "This is the last mudball, and then comes the flood."
  else            => "The flood is near, and it strips loose sand. I'd like some ground to spare."
}
