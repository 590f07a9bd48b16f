import ./instructions { Action, Conditions, Range }
import ./plan { Lineup }
import ./players { BatterNumber, Hand, PitcherNumber }
import ./samples { fresh_roster }
import ./play_by_play { Cast }
import ./totals { Totals }
import ./umpire

// Plays a game on each of `nights` nights between two teams that keep the standard plan.
fn series(nights: Int) -> List<Scorebook> {
  var rng = random.new(7), away = fresh_roster(1), home = fresh_roster(2), books = List<Scorebook>()
  for _ in 0..nights {
    played = play(
      edit rng,
      Entrant { roster: away, plan: plan.standard() },
      Entrant { roster: home, plan: plan.standard() },
    )
    away = played.away
    home = played.home
    away.rest_overnight()
    home.rest_overnight()
    books.push(played.book)
  }

  books
}

test "games look like baseball" {
  books = series(500)
  runs = books.sum(book => book.runs(:away) + book.runs(:home))
  expect 8 * 500 < runs < 11 * 500
  expect books.all(book => book.runs(:away) != book.runs(:home))
  expect 200 < books.count(book => book.runs(:home) > book.runs(:away)) < 300
  expect 25 < books.count(book => book.halves.size > 18) < 75
  expect books.any(book => book.halves.size == 17)
  expect books.any(book => book.halves.any(half => half.outs < 3))
}

test "fatigue turns the rotation" {
  expect series(4).map(book => book.home_starters.pitcher) == [14, 15, 16, 17]
}

test "a team that arrives exhausted usually loses to the same team rested" {
  rested = Entrant { roster: fresh_roster(), plan: plan.standard() }
  var tired = copy rested, rng = random.new(7), wins = 0
  if each(true, false) {
    for edit batter in tired.roster.batters { batter.fatigue = 100 }
  } else {
    for edit pitcher in tired.roster.pitchers { pitcher.fatigue = 100 }
  }

  club = each(Club.all)
  for _ in 0..100 {
    played = if club is :away {
      play(edit rng, tired, rested)
    } else {
      play(edit rng, rested, tired)
    }

    if played.book.runs(club) > played.book.runs(club.other()) { wins += 1 }
  }

  expect wins < 30
}

// Most ranges are left out, or few instructions would ever apply.
fn any_range(edit rng: Rng, low: Int, high: Int) -> Range? {
  if rng.below(3) > 0 { return none }
  from = rng.between(low, high)
  match rng.below(3) {
    0 => Range { min: from }
    1 => Range { max: from }
    else => Range { min: from, max: rng.between(from, high) }
  }
}

fn any_instruction(edit rng: Rng) -> Instruction {
  action = Action.all[rng.below(3)]
  (low, high) = if action is :replace_pitcher { (14, 22) } else { (1, 13) }
  bring_in = rng.between(low, high)
  named = rng.between(low, high)
  when = Conditions {
    inning: any_range(edit rng, 1, 10),
    lead: any_range(edit rng, -4, 4),
    outs: any_range(edit rng, 0, 2),
    runners: any_range(edit rng, 0, 3),
    fatigue: any_range(edit rng, 0, 100),
    facing: if rng.below(3) == 0 { rng.choice(Hand.all) } else { none },
    replacing: if rng.below(3) == 0 and named != bring_in { named } else { none },
  }

  Instruction { action, bring_in, when }
}

fn any_entrant(edit rng: Rng) -> Entrant {
  var roster = fresh_roster(rng.below(1_000))
  for edit batter in roster.batters { batter.fatigue = rng.between(0, 100) }
  for edit pitcher in roster.pitchers { pitcher.fatigue = rng.between(0, 100) }

  starter_count = rng.between(1, 9)
  lineup = Lineup {
    batting_order: rng.sample(roster.batters.map(it => it.number), 9),
    rotation: rng.sample(roster.pitchers.map(it => it.number), starter_count),
  }

  var standing = List<Instruction>()
  for _ in 0..rng.below(30) { standing.push(any_instruction(edit rng)) }
  Entrant { roster, plan: Plan { lineup, instructions: standing } }
}

test "whatever the managers ask for, the umpire finds no fault" (seed: u64) {
  var rng = random.new(seed)
  for _ in 0..10 {
    visitors = any_entrant(edit rng)
    hosts = any_entrant(edit rng)
    umpire.check_game(visitors, hosts, play(edit rng, visitors, hosts))
  }
}

// Returns the entrant with other instructions in place of all that the game didn't use.
fn with_others_unused(edit rng: Rng, entrant: Entrant, book: Scorebook, club: Club) -> Entrant {
  events = book.halves.flat_map(half => half.events)
  var standing = List<Instruction>()
  for index, kept in entrant.plan.instructions {
    is_used = events.any(
      it => it is :substitution(made) and made.club == club and made.instruction == index + 1
    )
    dormant = Conditions { inning: Range { min: 1_000 } }
    standing.push(
      if is_used { kept } else { Instruction { ..any_instruction(edit rng), when: dormant } }
    )
  }

  Entrant { ..entrant, plan: Plan { ..entrant.plan, instructions: standing } }
}

test "instructions that aren't used leave no trace in the game" (seed: u64) {
  var rng = random.new(seed)
  visitors = any_entrant(edit rng)
  hosts = any_entrant(edit rng)
  var dice = copy rng, same_dice = copy rng
  played = play(edit dice, visitors, hosts)
  other_visitors = with_others_unused(edit rng, visitors, played.book, :away)
  other_hosts = with_others_unused(edit rng, hosts, played.book, :home)
  expect play(edit same_dice, other_visitors, other_hosts) == played
  expect same_dice.below(1 << 60) == dice.below(1 << 60)
}

fn any_game(seed: u64) -> Played {
  var rng = random.new(seed)
  visitors = any_entrant(edit rng)
  hosts = any_entrant(edit rng)
  play(edit rng, visitors, hosts)
}

// Reads back from a run to the play that put its runner on, through any pinch runners.
fn pitcher_who_let_on(scorer: Int, events: [Event]) -> Int {
  var runner = scorer
  for event in events.reversed() {
    match event {
      :play(earlier) => if earlier.batter == runner { return earlier.pitcher }
      :substitution(made) => if made.action is :pinch_run and made.entering == runner {
        runner = made.leaving
      }
    }
  }

  panic("a runner scored who never batted")
}

test "each run is charged to the pitcher who let its runner on" (seed: u64) {
  book = any_game(seed).book
  for club in Club.all {
    var charged = List<Int>(), counted = Totals {}
    for half in book.halves.filter(it => it.batting != club) {
      for index, event in half.events {
        :play(made) = event else continue
        for scorer in made.scored {
          charged.push(pitcher_who_let_on(scorer, half.events[..index + 1]))
        }
      }
    }

    counted.add_game(book, club)
    for number in 14..=22 {
      expect counted.pitcher(number).runs == charged.count(it => it == number)
    }
  }
}

test "the play-by-play names the scorebook's players, line for line, and has its score" (
  seed: u64,
) {
  Played { book, away, home } = any_game(seed)
  story = play_by_play.tell(
    book,
    Cast { name: "Owls", roster: away },
    Cast { name: "Moles", roster: home },
  )
  expect story.contains("Final: Owls {book.runs(:away)}, Moles {book.runs(:home)}.")
  expect story.contains("walk-off") == book.halves.any(half => half.outs < 3)

  // The story has a paragraph for the starters, and then one for each half, under a heading.
  paragraphs = story.split_text("\n\n").list()
  expect paragraphs.size == book.halves.size + 2
  for at, half in book.halves {
    lines = paragraphs[at + 1].lines()
    expect lines.size == half.events.size + if half.outs < 3 { 3 } else { 2 }
    for index, event in half.events {
      line = lines[index + 1]
      match event {
        :play(made) => {
          roster = if half.batting is :away { away } else { home }
          expect line.starts_with("  {roster.name_of(made.batter)} ")
          for number in 1..=22 {
            took_part =
              number == made.batter or (made.scored + made.put_out).any(it => it == number)
            expect line.contains(roster.name_of(number)) == took_part
          }
        }
        :substitution(made) => {
          (team, roster) = if made.club is :away { ("Owls", away) } else { ("Moles", home) }
          expect line.starts_with("  * {team}: {roster.name_of(made.entering)} ")
          expect line.ends_with(
            " {roster.name_of(made.leaving)}, by instruction {made.instruction}."
          )
        }
      }
    }
  }
}
