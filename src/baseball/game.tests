import ./samples { fresh_roster }

// Plays a game on each of `nights` nights between two teams that keep the standard plan.
fn series(nights: Int) -> List<Scorebook> {
  var rng = random.new(7), away = fresh_roster(1), home = fresh_roster(2), books = List<Scorebook>()
  for _ in 0..nights {
    played = play(
      edit rng,
      Entrant { roster: away, plan: plan.standard() },
      Entrant { roster: home, plan: plan.standard() },
    )
    away = played.away
    home = played.home
    away.rest_overnight()
    home.rest_overnight()
    books.push(played.book)
  }

  books
}

test "games look like baseball" {
  books = series(500)
  runs = books.sum(book => book.runs(:away) + book.runs(:home))
  expect 8 * 500 < runs < 11 * 500
  expect books.all(book => book.runs(:away) != book.runs(:home))
  expect 200 < books.count(book => book.runs(:home) > book.runs(:away)) < 300
  expect 25 < books.count(book => book.halves.size > 18) < 75
  expect books.any(book => book.halves.size == 17)
  expect books.any(book => book.halves.any(half => half.outs < 3))
}

test "fatigue turns the rotation" {
  expect series(4).map(book => book.home_starters.pitcher) == [14, 15, 16, 17]
}
