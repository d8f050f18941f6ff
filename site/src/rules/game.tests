import ../testing/move_lists { bare_year, plan_and_sow }

test "nothing is sown until each field has a packet, and then each gets its own" {
  var game = Game.replay(7, [:place(4, 0), :place(0, 1), :place(2, 2), :sow])
  expect game.phase == :planning
  game.play(:place(1, 3))
  game.play(:sow)
  packets = game.offer().packets
  sown = game.fields.filter_map(field => field.planting?.packet)
  expect sown == [packets[4], packets[0], packets[2], packets[1]]
}

test "a year can't end while a crop is growing" {
  var game = Game.replay(7, plan_and_sow + [:harvest(0), :harvest(1), :harvest(3), :end_year])
  expect (game.year, game.phase) == (0, :growing)
  game.play(:harvest(2))
  expect game.phase == :gathered
}

test "the game is over after twelve years" {
  var game = Game(7)
  for year in 0..12 {
    expect (game.year, game.phase) == (year, :planning)
    for move in bare_year() { game.play(move) }
  }

  expect game.phase == :over and game.fields.all(field => field.seasons.size == 12)
}

test "the order in which fields are played doesn't change their cards" (farm: FarmNumber) {
  one_way = Game.replay(farm, plan_and_sow + [:draw(0), :draw(0), :draw(1)])
  expect one_way == Game.replay(farm, plan_and_sow + [:draw(1), :draw(0), :draw(0)])
}

test "a crop that's never harvested is ruined in the end" (farm: FarmNumber) {
  game = Game.replay(farm, plan_and_sow + List.filled(20, Move.draw(0)))
  expect game.fields[0].seasons.map(season => season.grown.is_ruined()) == [true]
}

test "whatever the moves, each field has one crop a year" (farm: FarmNumber, moves: List<Move>) {
  var game = Game.replay(farm, plan_and_sow)
  for move in moves {
    game.play(move)
    years_sown = if game.phase == :planning { game.year } else { game.year + 1 }
    for field in game.fields {
      expect field.seasons.size + (if field.planting is none { 0 } else { 1 }) == years_sown
    }
  }
}

// Whether this field's harvest alone would fill an order that's due, found by harvesting it.
fn fills_due_order(game: Game, index: FieldIndex) -> Bool {
  due = game.market.orders.find_where(it => it.status == :open and it.terms.last_year == game.year)
    else return false
  var later = copy game
  later.play(:harvest(index))
  later.market.orders[due].status is :filled(_)
}

test "on 200 farms with every order taken, no safe draw spoils a harvest that would fill one" {
  set_time_limit(2m)
  var draws_at_stake = 0
  for farm in 1..=200 {
    var game = Game(farm)
    while game.phase != :over {
      for move in [Move.take_order] + plan_and_sow { game.play(move) }
      for index in 0..field_count {
        while game.safe_draws().has(:draw(index)) {
          was_enough = fills_due_order(game, index)
          game.play(:draw(index))
          if was_enough { draws_at_stake += 1 }
          expect not was_enough or fills_due_order(game, index)
        }

        game.play(:harvest(index))
      }

      game.play(:end_year)
    }
  }

  expect draws_at_stake > 100
}
