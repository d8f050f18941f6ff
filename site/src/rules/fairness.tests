// The risk is a true chance only if each card is as likely as another, whatever came before. These
// count the draws of many farms. A farm's luck is fixed, so they give the same counts on every run.
import ./calendar { FieldIndex, Year, field_count, next_position, year_count }
import ./game { Game }
import ./soil { card_kinds, copies }

// Whether a fair die would give these counts, by Pearson's chi-squared test. A fair one passes this
// limit all but once in some thousands of tries.
fn is_even(counts: [Int]) -> Bool {
  mean = F64(counts.sum()) / F64(counts.size)
  var chi_squared = 0.0
  for count in counts {
    chi_squared += (F64(count) - mean) * (F64(count) - mean) / mean
  }

  freedom = F64(counts.size - 1)
  chi_squared < freedom + 5.0 * (2.0 * freedom).sqrt() + 5.0
}

expect is_even([980, 1030, 990]) and not is_even([900, 1100, 1000])
expect not is_even([0] + List.filled(79, 240))

// Twelve years of clover make the largest pile, which has 70 cards.
test "each card is as likely as another, in a pile of any size" {
  size = each(1..=80)
  var picks = List.filled(size, 0)
  for farm in 1..=400 {
    for year in 0..year_count {
      for field in 0..field_count { picks[next_position(farm, year, field, size)] += 1 }
    }
  }

  expect is_even(picks)
}

test "each run of draws from one pile is as likely as another" {
  // A pile of six is drawn to its end, so that every order of it is counted.
  (size, draws) = each((6, 6), (9, 3), (14, 3), (21, 2), (33, 2), (48, 2))
  var runs = 1
  for drawn in 0..draws { runs *= size - drawn }

  var picks = List.filled(runs, 0)
  for farm in 1..=1000 {
    for year in 0..year_count {
      for field in 0..field_count {
        var run = 0
        for drawn in 0..draws {
          run = run * (size - drawn) + next_position(farm, year, field, size - drawn)
        }

        picks[run] += 1
      }
    }
  }

  expect is_even(picks)
}

data Draw { farms_on: Int = 0, year: Year, field: FieldIndex, size: Size }

fn Draw.position(self, farm: Int) -> Size { next_position(farm + @farms_on, @year, @field, @size) }

test "a draw says nothing about one in another field, year or farm" {
  first = Draw { year: 1, field: 1, size: 8 }
  second = Draw { farms_on: each(0, 1), year: each(0..3), field: each(0..3), size: each(7..=9) }
  var picks = List.filled(first.size * second.size, 0)
  for farm in 95_000..calendar.max_farm_number {
    picks[first.position(farm) * second.size + second.position(farm)] += 1
  }

  expect is_even(picks) == (first != second)
}

// How often something happened, beside how often its chances said that it would.
data Score { happened: Int = 0, expected: F64 = 0.0, variance: F64 = 0.0 }

fn Score.add(edit self, cards: Int, out_of: Int, did_happen: Bool) {
  chance = F64(cards) / F64(out_of)
  if did_happen { @happened += 1 }
  @expected += chance
  @variance += chance * (1.0 - chance)
}

// Whether it's within four standard deviations, over enough tries for that to mean something.
fn Score.is_as_expected(self) -> Bool {
  @expected > 100.0 and (F64(@happened) - @expected).abs() < 4.0 * @variance.sqrt()
}

test "in whole games, crops are ruined and cards come up as often as the odds say" {
  // The risks are scored in bands of ten points, with all from 50% up in the last.
  var ruins = List.filled(6, Score {}), kinds = List.filled(card_kinds.size, Score {})
  for farm in 1..=150 {
    var game = Game(farm)
    for year in 0..year_count {
      for field in 0..field_count { game.play(:place((farm + year + field) % 5, field)) }
      game.play(:sow)
      for field in 0..field_count { draw_until_ruined(edit game, field, edit ruins, edit kinds) }
      game.play(:end_year)
    }
  }

  for score in ruins + kinds { expect score.is_as_expected() }
}

fn draw_until_ruined(
  edit game: Game,
  index: FieldIndex,
  edit ruins: List<Score>,
  edit kinds: List<Score>,
) {
  loop {
    shown = copy game.fields[index].planting else return
    game.play(:draw(index))
    field = game.fields[index]
    now = field.planting else field.seasons[game.year].grown
    risk = shown.risk()
    band = min(5, 10 * risk.ruinous / risk.remaining)
    ruins[band].add(risk.ruinous, risk.remaining, field.planting is none)
    for at, kind in card_kinds {
      kinds[at].add(copies(shown.pile, kind), shown.pile.size, now.drawn.last() == kind)
    }
  }
}
