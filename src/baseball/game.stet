// Plays a whole game, one batter at a time.
part game_proofs

import random { Rng }
import ./duel
import ./inning { Bases, HalfInning }
import ./instructions { Instruction, Situation }
import ./plan { Plan }
import ./players { BatterNumber, Number, Roster }
import ./scorebook {
  Club, Event, Half, Play, Runners, Scorebook, Starters, Substitution, events_of,
}
import ./side { Side }

const regulation_innings = 9

// A team as it arrives at the park.
pub data Entrant { roster: Roster, plan: Plan }

// The rosters are as tired as the game left them.
pub data Played { book: Scorebook, away: Roster, home: Roster }

type Dugout {
  club: Club,
  starters: Starters,
  side: Side,
  instructions: List<Instruction>,
  runs: Int = 0,
}

fn Dugout.new(club: Club, entrant: Entrant) -> Dugout {
  Plan { lineup, instructions: standing } = entrant.plan
  side = Side(entrant.roster, lineup.batting_order, lineup.starter(entrant.roster))
  starters = Starters { batting_order: side.order, pitcher: side.on_mound }
  Dugout { club, starters, side, instructions: standing }
}

pub fn play(edit rng: Rng, visitors: Entrant, hosts: Entrant) -> Played {
  // The scorebook never brings back a player who was replaced, and accounts for every batter.
  claim result.book.keeps_rules()

  // The teams take turns, for nine innings or more.
  claim take_turns(result.book.halves) and result.book.halves.size >= 17

  // Each team follows its own plan, and `play_turn` asks its instructions before every batter.
  claim never uses play_batter except [play_turn]
  claim never uses Side.substitute except [play_turn]
  claim visitors.plan.lineup.calls_for(visitors.roster, result.book.away_starters)
  claim hosts.plan.lineup.calls_for(hosts.roster, result.book.home_starters)
  claim before play_half(_, _, batting, fielding, _) {
    batting.is_run_by(visitors, hosts) and fielding.is_run_by(visitors, hosts)
  }

  // Each player is tired by just the work that the scorebook gives them.
  claim scorebook.is_tired_by(result.book.halves, :away, visitors.roster, result.away)
  claim scorebook.is_tired_by(result.book.halves, :home, hosts.roster, result.home)

  var away = Dugout(:away, visitors), home = Dugout(:home, hosts)
  var halves = List<Half>(), inning = 1
  while inning <= regulation_innings or away.runs == home.runs {
    invariant away.club is :away and home.club is :home
    invariant away.is_run_by(visitors, hosts) and home.is_run_by(visitors, hosts)
    invariant visitors.plan.lineup.calls_for(visitors.roster, away.starters)
    invariant hosts.plan.lineup.calls_for(hosts.roster, home.starters)
    invariant take_turns(halves)
    invariant halves.size == 2 * (inning - 1)
      or (halves.size >= 17 and inning > 9 and home.runs > away.runs)
    invariant scorebook.ends_by_three_outs(halves)
    invariant (every half in halves { half.outs == 3 }) or (inning > 9 and home.runs > away.runs)
    invariant away.is_recorded_in(halves) and home.is_recorded_in(halves)
    invariant scorebook.is_tired_by(halves, :away, visitors.roster, away.side.roster)
    invariant scorebook.is_tired_by(halves, :home, hosts.roster, home.side.roster)
    invariant away.runs == scorebook.runs_by(halves, :away)
      and home.runs == scorebook.runs_by(halves, :home)

    halves.push(play_half(edit rng, inning, edit away, edit home, proof_only(events_of(halves))))
    if not has_won(inning, home, away) {
      halves.push(play_half(edit rng, inning, edit home, edit away, proof_only(events_of(halves))))
    }

    inning += 1
  }

  Played {
    book: Scorebook { away_starters: away.starters, home_starters: home.starters, halves },
    away: away.side.roster,
    home: home.side.roster,
  }
}

// From the ninth inning on, the home team has won as soon as it leads in its own half.
fn has_won(inning: Int, batting: Dugout, fielding: Dugout) -> Bool {
  inning >= regulation_innings and batting.club is :home and batting.runs > fielding.runs
}

spec fn take_turns(halves: [Half]) -> Bool {
  every index, half in halves {
    half.inning == index / 2 + 1 and (half.batting is :away) == (index % 2 == 0)
  }
}

// `earlier` has the game's events before this half.
fn play_half(
  edit rng: Rng,
  inning: Int,
  edit batting: Dugout,
  edit fielding: Dugout,
  earlier: ProofOnly<List<Event>>,
) -> Half {
  proved require batting.club != fielding.club
    and batting.matches(earlier)
    and fielding.matches(earlier)
  claim batting.is_after(old batting, result.events, batting.club, earlier)
  claim fielding.is_after(old fielding, result.events, batting.club, earlier)
  claim batting.is_tired_by(old batting, result.events, true)
  claim fielding.is_tired_by(old fielding, result.events, false)
  claim result.batting == batting.club and result.inning == inning
  claim before play_turn(_, turn_inning, _, _, _) { turn_inning == inning }
  claim result.accounts_for_everyone()
  claim batting.runs == old batting.runs + result.runs and fielding.runs == old fielding.runs
  claim result.outs == 3 or (inning >= 9 and batting.club is :home and batting.runs > fielding.runs)

  var half = HalfInning(), events = List<Event>()
  while not half.is_over() and not has_won(inning, batting, fielding) {
    invariant is_scored_in(events, half, batting.side)
    invariant half.bases.came_before(batting.side.due_up, half.out.size)
    invariant batting.runs == old batting.runs + half.scored.size
      and fielding.runs == old fielding.runs
    invariant batting.is_after(old batting, events, batting.club, earlier)
    invariant fielding.is_after(old fielding, events, batting.club, earlier)
    invariant batting.is_tired_by(old batting, events, true)
    invariant fielding.is_tired_by(old fielding, events, false)

    spec (batters, fielders, was) = (batting, fielding, half)
    turn = play_turn(edit rng, inning, edit half, edit batting, edit fielding)
    proof one_more_turn(batters, batting, events, turn, batting.club, earlier)
    proof one_more_turn(fielders, fielding, events, turn, batting.club, earlier)
    proof one_more_play(events, turn, was, half, batters.side, batting.side)
    proof more_work(old batting, batters, batting, events, turn, true)
    proof more_work(old fielding, fielders, fielding, events, turn, false)
    spec expected = events + turn.events()
    if turn.in_field is some(made) { events.push(:substitution(made)) }
    if turn.at_bat is some(made) { events.push(:substitution(made)) }
    events.push(:play(turn.play))
    prove events == expected
  }

  Half {
    inning,
    batting: batting.club,
    batters: half.batted.size,
    outs: half.out.size,
    runs: half.scored.size,
    left_on_base: half.bases.runners().size,
    events,
  }
}

// What each team's instructions did before a batter came up, and then what the batter did.
type Turn { in_field: Substitution?, at_bat: Substitution?, play: Play }

// The fielding team moves first, so a pinch hitter can answer a new pitcher.
fn play_turn(
  edit rng: Rng,
  inning: Int,
  edit half: HalfInning,
  edit batting: Dugout,
  edit fielding: Dugout,
) -> Turn {
  proved require not half.is_over() and batting.club != fielding.club
  proved require half.bases.came_before(batting.side.due_up, half.out.size)
  claim half.bases.came_before(batting.side.due_up, half.out.size)
  claim result.explains(old half, half, old batting.side, batting.side)
  claim batting.runs == old batting.runs + result.play.scored.size
    and fielding.runs == old fielding.runs

  // Each team uses its first instruction that applies and is legal, as the game stands.
  claim every now: Situation {
    if is_seen_by(now, inning, old half, old fielding, old batting)
        and not now.is_batting
        and now.facing == (old batting).side.batter().hand {
      is_due(result.in_field, old fielding, now, fielding.side.order, fielding.side.on_mound)
    }
  }

  claim every now: Situation {
    if is_seen_by(now, inning, old half, old batting, old fielding)
        and now.is_batting
        and now.facing == fielding.side.pitcher().hand {
      is_due(result.at_bat, old batting, now, batting.side.order, batting.side.on_mound)
    }
  }

  claim batting.is_turn_after(old batting, result, batting.club)
  claim fielding.is_turn_after(old fielding, result, batting.club)

  claim batting.is_tired_by_play(old batting, result.play, true)
  claim fielding.is_tired_by_play(old fielding, result.play, false)

  // Then whoever is due up bats, and the pitcher has faced a batter.
  claim result.play.batter == batting.side.order[old batting.side.due_up]
  claim batting.side.due_up == (old batting.side.due_up + 1) % 9
  claim result.play.pitcher == fielding.side.on_mound and fielding.side.has_pitched

  // Each team keeps its place in the half that it isn't playing.
  claim batting.side.has_pitched == old batting.side.has_pitched
  claim fielding.side.due_up == old fielding.side.due_up

  in_field =
    fielding.follow_instructions(situation(inning, half, fielding, batting, is_batting: false))
  at_bat = batting.follow_instructions(situation(inning, half, batting, fielding, is_batting: true))
  Turn { in_field, at_bat, play: play_batter(edit rng, edit half, edit batting, edit fielding) }
}

spec fn is_seen_by(
  now: Situation,
  inning: Int,
  half: HalfInning,
  own: Dugout,
  other: Dugout,
) -> Bool {
  now.inning == inning
    and now.outs == half.out.size
    and now.bases == half.bases
    and now.lead == own.runs - other.runs
}

// Whether `made` is what the dugout's instructions call for, and is the only change of players.
spec fn is_due(
  made: Substitution?,
  dugout: Dugout,
  now: Situation,
  order: [BatterNumber],
  on_mound: Int,
) -> Bool {
  opaque
  Dugout { club, side, instructions: standing, .. } = dugout
  match made {
    none => instructions.is_first_usable(standing, side, now, none)
      and order == side.order
      and on_mound == side.on_mound
    some(change) => instructions.is_first_usable(standing, side, now, change.instruction - 1)
      and change.club == club
      and change.action == standing[change.instruction - 1].action
      and change.entering == standing[change.instruction - 1].bring_in
      and change.leaving == instructions.leaving_by(standing[change.instruction - 1], side, now)
      and on_mound == successor(side.on_mound, change)
      and order.size == 9
      and every slot in 0..9 { order[slot] == successor(side.order[slot], change) }
  }
}

spec fn successor(number: Int, made: Substitution) -> Int {
  if number == made.leaving { made.entering } else { number }
}

fn situation(
  inning: Int,
  half: HalfInning,
  own: Dugout,
  other: Dugout,
  is_batting: Bool,
) -> Situation {
  Situation {
    is_batting,
    inning,
    lead: own.runs - other.runs,
    outs: half.out.size,
    bases: half.bases,
    facing: if is_batting { other.side.pitcher().hand } else { other.side.batter().hand },
  }
}

fn Dugout.follow_instructions(edit self, now: Situation) -> Substitution? {
  claim is_due(result, old self, now, @side.order, @side.on_mound)
  claim @is_same_team(old self) and @runs == old @runs and @side.due_up == old @side.due_up
  claim @side.roster == old @side.roster
  claim if result is none { identical(self, old self) }
  claim if result is some(made) {
    made.club == @club and now.is_batting == (made.action is not :replace_pitcher)
  }

  claim if result is some(made) {
    every batting: Club { @is_line_after(old self, :substitution(made), batting) }
  }

  claim if result is some(made)
      and now.is_batting
      and 0 <= now.outs < 3
      and now.bases.came_before(@side.due_up, now.outs) {
    hands_over_trip(made, now.bases, old @side.order, @side.order)
  }

  choice = try instructions.choose(@instructions, @side, now)
  Instruction { action, bring_in, .. } = @instructions[choice.position]
  leaving = @side.substitute(choice.move)
  Substitution {
    club: @club,
    action,
    leaving,
    entering: bring_in,
    instruction: choice.position + 1,
  }
}

fn play_batter(
  edit rng: Rng,
  edit half: HalfInning,
  edit batting: Dugout,
  edit fielding: Dugout,
) -> Play {
  proved require not half.is_over()
  proved require batting.club != fielding.club
    and half.bases.came_before(batting.side.due_up, half.out.size)
  claim half.bases.came_before(batting.side.due_up, half.out.size)
  claim batting.has_no_substitution_since(old batting)
    and fielding.has_no_substitution_since(old fielding)
  claim batting.is_line_after(old batting, :play(result), batting.club)
  claim fielding.is_line_after(old fielding, :play(result), batting.club)
  claim batting.is_tired_by_play(old batting, result, true)
  claim fielding.is_tired_by_play(old fielding, result, false)
  claim explains(result, old half, half, batting.side.order)
  claim result.batter == batting.side.order[old batting.side.due_up]
  claim batting.side.due_up == (old batting.side.due_up + 1) % 9
  claim result.pitcher == fielding.side.on_mound and fielding.side.has_pitched
  claim batting.runs == old batting.runs + result.scored.size and fielding.runs == old fielding.runs
  claim fielding.side.pitcher().hand == (old fielding).side.pitcher().hand

  // The odds come from the two players whom the play names, as tired as they are by now.
  claim before duel.play(_, batter, pitcher, _) {
    (at_bat, in_field) = (old batting.side, old fielding.side)
    batter == at_bat.roster.batters[at_bat.order[at_bat.due_up] - 1]
      and pitcher == in_field.roster.pitchers[in_field.on_mound - 14]
  }

  lead_runner = half.bases.runners().first().map(slot => copy batting.side.batter_in(slot))
  duel.Duel { swing, pitches } =
    duel.play(edit rng, batting.side.batter(), fielding.side.pitcher(), lead_runner)
  slot = batting.side.due_up
  movement = half.play(slot, swing)
  batting.runs += movement.scored.size
  batting.side.finish_batting()
  fielding.side.finish_pitching(pitches)

  order = batting.side.order
  Play {
    batter: order[slot],
    pitcher: fielding.side.on_mound,
    outcome: movement.outcome,
    pitches,
    scored: movement.scored.map(it => order[it]),
    put_out: movement.out.map(it => order[it]),
    outs: half.out.size,
    on_base: Runners {
      first: half.bases.first.map(it => order[it]),
      second: half.bases.second.map(it => order[it]),
      third: half.bases.third.map(it => order[it]),
    },
  }
}
