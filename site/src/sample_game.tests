// The turns that tests play. The sample game has seed 3, `rotated_weeks` in every season, mothers
// and mates from the same places every season, and a fair by family. It ends 61 to 40.
import ./flock { Parents }
import ./game { Turn }
import ./helpers { basil_and_clove_traded, rotation, seated }
import ./seating { Seating }

pub const test_seed: u32 = 3

// The first weeks of a season in which no two hens meet twice.
pub fn rotated_weeks(count: Int) -> List<Turn> {
  rotation[..count].map(order => Turn.week(seated(order)))
}

// The same season, but Clove takes a place beside Basil in every week.
pub fn season_with_a_pair() -> List<Turn> {
  List.filled_by(4, week => {
    var seating = seated(rotation[week])
    seating.swap(3, [1, 3, 4, 8][week])
    Turn.week(seating)
  })
}

pub fn season_by_family() -> List<Turn> { List.filled(4, Turn.week(Seating.by_family())) }

// A week by family, and then this many more with Basil and Clove traded.
pub fn weeks_around_a_trade(after: Int) -> List<Turn> {
  rotated_weeks(1) + List.filled(after, Turn.week(seated(basil_and_clove_traded)))
}

// The sample game's hatching, which can follow any four weeks.
pub fn sample_hatching() -> List<Turn> {
  [Turn.hatch(Parents { mothers: [1, 4, 8, 11], mates: [4, 8, 11, 1] })]
}

// Its mothers by their first season's names, each with the hen whose twin she takes.
pub const sample_couples: List<(Text, Text)> = [
  ("Sage", "Ginger"), ("Ginger", "Ruby"), ("Ruby", "Quince"), ("Quince", "Sage"),
]

// The season's flock has hatched, and hasn't been watched. Seasons count from 1, as on the page.
pub fn start_of_season(season: Int) -> List<Turn> {
  List.filled(season - 1, rotated_weeks(4) + sample_hatching()).flat_map(it => it)
}

// The season's four weeks are over, and it's time to choose mothers.
pub fn end_of_season(season: Int) -> List<Turn> { start_of_season(season) + rotated_weeks(4) }

// The last flock has hatched, and only the fair's week is left.
pub fn up_to_the_fair() -> List<Turn> { end_of_season(4) + sample_hatching() }

pub fn whole_game() -> List<Turn> { up_to_the_fair() + rotated_weeks(1) }

// A whole game in the sample game's pens, with these parents for its four hatchings.
pub fn game_bred_from(choices: [Parents]) -> List<Turn> {
  choices.flat_map(parents => rotated_weeks(4) + [Turn.hatch(parents)]) + rotated_weeks(1)
}
