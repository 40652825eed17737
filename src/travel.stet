// Moving through a history. A move only picks a season, so it can't change what happens in one.
import ./chronicle { Entry }
import ./history

pub type Year = Int where 0 <= it <= history.years
pub type Move = to_year(Year) | next | back

spec fn has_word_news(entries: [Entry], season: Int) -> Bool {
  any entry in entries { entry.topic == :words and entry.season == season }
}

// Returns the season that the move leads to.
pub fn destination(move: Move, from: Size, entries: [Entry]) -> Size {
  require from <= history.last_season, entries.all(entry => entry.season <= history.last_season)

  claim result <= 1200
  claim match move {
    :to_year(year) => history.year_of(result) == year and result % 4 == 0
    :next => result == 1200 or (result > from and has_word_news(entries, result))
    :back => result == 0 or (result < from and has_word_news(entries, result))
  }

  // Stepping either way, the viewer never passes over any news about words.
  claim if move is :next | :back {
    every entry in entries {
      if min(from, result) < entry.season < max(from, result) { entry.topic != :words }
    }
  }

  stops = entries.filter(entry => entry.topic == :words).map(entry => entry.season)
  match move {
    :to_year(year) => year * history.seasons_per_year
    :next => stops.filter(stop => stop > from).min() else history.last_season
    :back => stops.filter(stop => stop < from).max() else 0
  }
}

// The news about words is in seasons 10 and 30.
fn sample_destination(move: Move, from: Size) -> Size {
  destination(move, from, [
    Entry { season: 10, topic: :words, line: [] },
    Entry { season: 10, topic: :words, line: [] },
    Entry { season: 20, topic: :vowels, line: [] },
    Entry { season: 30, topic: :words, line: [] },
  ])
}

test "next and back stop at the nearest other season with news about words, or else at an end" {
  seasons = [0, 9, 10, 11, 29, 30, 31, 1200]
  expect seasons.map(from => sample_destination(:next, from))
    == [10, 10, 30, 30, 30, 1200, 1200, 1200]
  expect seasons.map(from => sample_destination(:back, from)) == [0, 0, 0, 10, 10, 10, 30, 30]
}

expect sample_destination(:to_year(78), 313) == 312
expect sample_destination(:to_year(300), 0) == 1200
