// An umpire, who reads a finished scorebook and checks every line against the league's rules. It's
// kept apart from the code that plays the game, and works everything out for itself.
import ./game { Entrant, Played }
import ./instructions { Instruction, Range }
import ./players { Hand, Roster }
import ./scorebook { Club, Half, Runners, Starters }

// `fatigue` and `hands` are in the order of the players' numbers.
type Card {
  club: Club,
  instructions: List<Instruction>,
  hands: List<Hand>,
  fatigue: List<Int>,
  stamina: List<Int>,
  order: List<Int>,
  pitcher: Int,
  appeared: List<Int>,
  faced: Int = 0,
  trips: Int = 0,
  runs: Int = 0,
}

fn fatigue_of(roster: Roster) -> List<Int> {
  roster.batters.map(it => Int(it.fatigue)) + roster.pitchers.map(it => Int(it.fatigue))
}

fn Card.new(club: Club, entrant: Entrant, starters: Starters) -> Card {
  Entrant { roster, plan } = entrant
  fatigue = fatigue_of(roster)
  var pitcher: Int = plan.lineup.rotation[0]
  for number in plan.lineup.rotation {
    if fatigue[number - 1] < fatigue[pitcher - 1] { pitcher = number }
  }

  expect starters.pitcher == pitcher and starters.batting_order == plan.lineup.batting_order
  order: List<Int> = plan.lineup.batting_order.map(it => Int(it))
  Card {
    club,
    instructions: plan.instructions,
    hands: roster.batters.map(it => it.hand) + roster.pitchers.map(it => it.hand),
    fatigue,
    stamina: roster.pitchers.map(it => Int(it.stamina)),
    order,
    pitcher,
    appeared: order + [pitcher],
  }
}

// `runners` begins with the one who's nearest to home.
type Field { inning: Int, outs: Int = 0, runners: List<Int> = [] }

fn is_within(condition: Range?, value: Int) -> Bool {
  range = condition else return true
  not (range.min is some(low) and value < low) and not (range.max is some(high) and value > high)
}

// Returns the number of the instruction that has to be used now, and who leaves by it.
fn Card.due_instruction(self, other: Card, field: Field, is_batting: Bool) -> (Int, Int)? {
  opponent = if is_batting { other.pitcher } else { other.order[other.trips % 9] }
  for index, Instruction { action, bring_in, when } in @instructions {
    if @appeared.has(bring_in) { continue }
    if not is_within(when.inning, field.inning) or not is_within(when.outs, field.outs) { continue }
    if not is_within(when.lead, @runs - other.runs) { continue }
    if not is_within(when.runners, field.runners.size) { continue }
    if when.facing is some(hand) and hand != other.hands[opponent - 1] { continue }

    candidates: List<Int> = match action {
      :replace_pitcher if not is_batting and @faced > 0 => [@pitcher]
      :pinch_hit if is_batting => [@order[@trips % 9]]
      :pinch_run if is_batting => field.runners
      else => []
    }

    for number in candidates {
      if when.replacing is some(named) and named != number { continue }
      if is_within(when.fatigue, @fatigue[number - 1]) { return (index + 1, number) }
    }
  }

  none
}

// Expects the event at `at` to be the substitution that's due, if one is, and moves past it.
fn Card.check_substitution(edit self, other: Card, edit field: Field, half: Half, edit at: Int) {
  (number, leaving) = @due_instruction(other, field, half.batting == @club) else return
  Instruction { action, bring_in, .. } = @instructions[number - 1]
  :substitution(made) = half.events[at] else panic("an instruction was ignored")
  expect made.club == @club and made.instruction == number and made.action == action
  expect made.leaving == leaving and made.entering == bring_in
  at += 1

  @appeared.push(bring_in)
  if action is :replace_pitcher {
    @pitcher = bring_in
    @faced = 0
  } else {
    @order = @order.map(it => if it == leaving { bring_in } else { it })
    field.runners = field.runners.map(it => if it == leaving { bring_in } else { it })
  }
}

fn on_base(runners: Runners) -> List<Int> {
  [runners.third, runners.second, runners.first].filter_map(base => base.map(it => Int(it)))
}

fn check_half(half: Half, inning: Int, edit batting: Card, edit fielding: Card) {
  expect half.inning == inning and half.batting == batting.club
  may_walk_off = inning >= 9 and batting.club is :home
  var field = Field { inning }, at = 0, batters = 0, runs = 0
  while field.outs < 3 and not (may_walk_off and batting.runs > fielding.runs) {
    fielding.check_substitution(batting, edit field, half, edit at)
    batting.check_substitution(fielding, edit field, half, edit at)
    :play(play) = half.events[at] else panic("a substitution wasn't called for")
    at += 1
    expect play.batter == batting.order[batting.trips % 9] and play.pitcher == fielding.pitcher

    expect not field.runners.has(play.batter)
    gone: List<Int> = (play.scored + play.put_out).map(it => Int(it))
    expect (field.runners + [Int(play.batter)]).sorted() == (gone + on_base(play.on_base)).sorted()
    field.runners = on_base(play.on_base)
    field.outs += play.put_out.size
    expect play.outs == field.outs and field.outs <= 3

    batters += 1
    runs += play.scored.size
    batting.trips += 1
    batting.runs += play.scored.size
    batting.tire(play.batter, 2)
    fielding.faced += 1
    stamina = fielding.stamina[play.pitcher - 14]
    fielding.tire(play.pitcher, (5 * play.pitches + stamina - 1) / stamina)
  }

  expect at == half.events.size
  expect half.batters == batters and half.runs == runs
  expect half.outs == field.outs and half.left_on_base == field.runners.size
}

fn Card.tire(edit self, number: Int, by: Int) {
  @fatigue[number - 1] = min(100, @fatigue[number - 1] + by)
}

pub fn check_game(visitors: Entrant, hosts: Entrant, played: Played) {
  book = played.book
  var away = Card(:away, visitors, book.away_starters)
  var home = Card(:home, hosts, book.home_starters)
  for index, half in book.halves {
    inning = index / 2 + 1
    is_top = index % 2 == 0
    if is_top {
      check_half(half, inning, edit away, edit home)
    } else {
      check_half(half, inning, edit home, edit away)
    }

    is_decided = inning >= 9 and (home.runs > away.runs or (not is_top and away.runs > home.runs))
    expect is_decided == (index == book.halves.size - 1)
  }

  expect book.halves.size >= 17
  expect book.score().away == away.runs and book.score().home == home.runs
  expect fatigue_of(played.away) == away.fatigue and fatigue_of(played.home) == home.fatigue
}
