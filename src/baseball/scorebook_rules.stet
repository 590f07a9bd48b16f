// The league's rules as a manager would check them, from the players that a scorebook names. These
// are for claims, and call none of the code that plays a game.
part of scorebook

// Whether this is the record of a game that kept the rules, and ended with this score.
pub spec fn Scorebook.is_final(self, score: Score) -> Bool {
  score.away == runs_by(@halves, :away) and score.home == runs_by(@halves, :home) and @keeps_rules()
}

pub spec fn Scorebook.keeps_rules(self) -> Bool {
  opaque

  names_active_players(@halves, :away, @away_starters)
    and names_active_players(@halves, :home, @home_starters)
    and (every half in @halves { half.accounts_for_everyone() })
    and ends_by_three_outs(@halves)
    and runs_by(@halves, :away) != runs_by(@halves, :home)
}

// Each half has three outs, unless it's the one in which the home team wins the game.
pub spec fn ends_by_three_outs(halves: [Half]) -> Bool {
  every index, half in halves {
    half.outs == 3
      or (index == halves.size - 1
        and half.batting is :home
        and half.inning >= 9
        and runs_by(halves, :home) > runs_by(halves, :away))
  }
}

// Every line names only players of this club who are in the game by then, and every substitute is
// new to it. So nobody bats, runs, pitches or comes in after a line that replaced them.
pub spec fn names_active_players(halves: [Half], club: Club, starters: Starters) -> Bool {
  every index, half in halves {
    are_in_order(half.events, half.batting, events_of(halves[..index]), club, starters)
  }
}

pub spec fn events_of(halves: [Half]) -> [Event] { halves.flat_map(half => half.events) }

// The same for some of a half's events, given all that came earlier in the game.
pub spec fn are_in_order(
  events: [Event],
  batting: Club,
  earlier: [Event],
  club: Club,
  starters: Starters,
) -> Bool {
  every index, event in events {
    is_in_order(event, batting, earlier + events[..index], club, starters)
  }
}

pub spec fn is_in_order(
  event: Event,
  batting: Club,
  earlier: [Event],
  club: Club,
  starters: Starters,
) -> Bool {
  every number: Number {
    is_known = has_appeared(earlier, club, starters, number)
    is_gone = was_replaced(earlier, club, number)
    (if takes_part(event, batting, club, number) { is_known and not is_gone })
      and (if brings_in(event, club, number) { not is_known and not is_gone })
  }
}

pub spec fn has_appeared(events: [Event], club: Club, starters: Starters, number: Int) -> Bool {
  starters.pitcher == number
    or starters.batting_order.any(batter => batter == number)
    or events.any(event => brings_in(event, club, number))
}

pub spec fn was_replaced(events: [Event], club: Club, number: Int) -> Bool {
  events.any(event => takes_out(event, club, number))
}

pub spec fn takes_out(event: Event, club: Club, number: Int) -> Bool {
  event is :substitution(made) and made.club == club and made.leaving == number
}

pub spec fn brings_in(event: Event, club: Club, number: Int) -> Bool {
  event is :substitution(made) and made.club == club and made.entering == number
}

pub spec fn takes_part(event: Event, batting: Club, club: Club, number: Int) -> Bool {
  match event {
    :substitution(_) => takes_out(event, club, number)
    :play(play) if club != batting => play.pitcher == number
    :play(play) => play.batter == number
      or play.scored.any(runner => runner == number)
      or play.put_out.any(runner => runner == number)
      or play.on_base.times(number) > 0
  }
}

pub spec fn Runners.times(self, number: Int) -> Int {
  [@first, @second, @third].count(base => base is some(runner) and runner == number)
}

// Each batter who's named is out, has scored or is left on base, and the half's counts are those of
// its plays.
pub spec fn Half.accounts_for_everyone(self) -> Bool {
  plays_add_up(@events)
    and @batters == @events.count(event => event is :play(_))
    and @outs == outs_in(@events)
    and @runs == runs_in(@events)
    and @left_on_base == left_by(@events).count()
    and @batters == @outs + @runs + @left_on_base
    and every number: Number {
      open_trips(@events, number) == left_by(@events).times(number)
    }
}

// Nobody bats after three outs, or while they're on base. After each play, the bases hold just the
// players whose trips are still open.
pub spec fn plays_add_up(events: [Event]) -> Bool {
  every index, event in events {
    if event is :play(play) { adds_up(play, events[..index]) }
  }
}

pub spec fn adds_up(play: Play, earlier: [Event]) -> Bool {
  outs_in(earlier) < 3
    and play.outs == outs_in(earlier) + play.put_out.size
    and play.outs <= 3
    and (play.outs < 3 or play.scored.is_empty())
    and open_trips(earlier, play.batter) == 0
    and every number: Number {
      open_trips(earlier, number) + trips_opened(:play(play), number) == play.on_base.times(number)
    }
}

// A trip opens when a player bats, and closes when they score or are put out.
pub spec fn open_trips(events: [Event], number: Int) -> Int {
  events.sum(event => trips_opened(event, number))
}

pub spec fn trips_opened(event: Event, number: Int) -> Int {
  match event {
    :play(play) => one_if(play.batter == number)
      - play.scored.count(runner => runner == number)
      - play.put_out.count(runner => runner == number)
    :substitution(made) if made.action is :pinch_run =>
      one_if(made.entering == number) - one_if(made.leaving == number)
    :substitution(_) => 0
  }
}

pub spec fn outs_in(events: [Event]) -> Int {
  events.sum(event => if event is :play(play) { play.put_out.size } else { 0 })
}

pub spec fn runs_in(events: [Event]) -> Int {
  events.sum(event => if event is :play(play) { play.scored.size } else { 0 })
}

// The runners whom the last play left on base.
pub spec fn left_by(events: [Event]) -> Runners {
  if events.last() is some(:play(play)) { play.on_base } else { Runners {} }
}

pub spec fn Runners.count(self) -> Int { [@first, @second, @third].count(base => base is not none) }

// Each of the club's players is tired by just the work that these halves credit them with.
pub spec fn is_tired_by(halves: [Half], club: Club, before: Roster, after: Roster) -> Bool {
  opaque

  after.differs_only_in_fatigue(before) and every number: Number {
    after.fatigue_of(number) == fatigue_after(halves, club, before, number)
  }
}

// The same, and then they've all had one night's rest.
pub spec fn is_morning_after(halves: [Half], club: Club, before: Roster, after: Roster) -> Bool {
  opaque

  after.differs_only_in_fatigue(before) and every number: Number {
    after.fatigue_of(number)
      == players.after_rest(number, fatigue_after(halves, club, before, number))
  }
}

pub proof fn rest_follows_work(
  halves: [Half],
  club: Club,
  before: Roster,
  tired: Roster,
  rested: Roster,
) {
  about is_tired_by(halves, club, before, tired), rested.is_rested_from(tired)

  require is_tired_by(halves, club, before, tired), rested.is_rested_from(tired)

  claim is_morning_after(halves, club, before, rested)
}

spec fn fatigue_after(halves: [Half], club: Club, before: Roster, number: Number) -> Int {
  stamina = before.stamina_of(number)
  work = halves.sum(half => work_in(half.events, half.batting == club, number, stamina))
  min(before.fatigue_of(number) + work, 100)
}

pub spec fn work_in(events: [Event], is_batting: Bool, number: Int, stamina: Rating) -> Int {
  claim result >= 0

  events.sum(event => if event is :play(play) {
    work_of(play, is_batting, number, stamina)
  } else {
    0
  })
}

// A batter gains 2 for a trip to the plate, and a pitcher 5 ÷ stamina a pitch, rounded up.
pub spec fn work_of(play: Play, is_batting: Bool, number: Int, stamina: Rating) -> Int {
  claim result >= 0

  if is_batting { return 2 * one_if(play.batter == number) }
  if play.pitcher == number { (5 * play.pitches + stamina - 1) / stamina } else { 0 }
}

pub spec fn runs_by(halves: [Half], club: Club) -> Int {
  halves.sum(half => if half.batting == club { half.runs } else { 0 })
}
