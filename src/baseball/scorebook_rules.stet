// The league's rules as a manager would check them, from the players that a scorebook names. These
// are for claims, and call none of the code that plays a game.
part of scorebook

// Every line names only players of this club who are in the game by then, and every substitute is
// new to it. So nobody bats, runs, pitches or comes in after a line that replaced them.
pub spec fn names_active_players(halves: [Half], club: Club, starters: Starters) -> Bool {
  every index, half in halves {
    are_in_order(half.events, half.batting, events_of(halves[..index]), club, starters)
  }
}

pub spec fn events_of(halves: [Half]) -> [Event] { halves.flat_map(half => half.events) }

// The same for some of a half's events, given all that came earlier in the game.
pub spec fn are_in_order(
  events: [Event],
  batting: Club,
  earlier: [Event],
  club: Club,
  starters: Starters,
) -> Bool {
  every index, event in events {
    is_in_order(event, batting, earlier + events[..index], club, starters)
  }
}

pub spec fn is_in_order(
  event: Event,
  batting: Club,
  earlier: [Event],
  club: Club,
  starters: Starters,
) -> Bool {
  every number: Number {
    is_known = has_appeared(earlier, club, starters, number)
    is_gone = was_replaced(earlier, club, number)
    (if takes_part(event, batting, club, number) { is_known and not is_gone })
      and (if brings_in(event, club, number) { not is_known and not is_gone })
  }
}

pub spec fn has_appeared(events: [Event], club: Club, starters: Starters, number: Int) -> Bool {
  starters.pitcher == number
    or starters.batting_order.any(batter => batter == number)
    or events.any(event => brings_in(event, club, number))
}

pub spec fn was_replaced(events: [Event], club: Club, number: Int) -> Bool {
  events.any(event => takes_out(event, club, number))
}

pub spec fn takes_out(event: Event, club: Club, number: Int) -> Bool {
  event is :substitution(made) and made.club == club and made.leaving == number
}

pub spec fn brings_in(event: Event, club: Club, number: Int) -> Bool {
  event is :substitution(made) and made.club == club and made.entering == number
}

pub spec fn takes_part(event: Event, batting: Club, club: Club, number: Int) -> Bool {
  match event {
    :substitution(_) => takes_out(event, club, number)
    :play(play) if club != batting => play.pitcher == number
    :play(play) => play.batter == number
      or play.scored.any(runner => runner == number)
      or play.put_out.any(runner => runner == number)
      or play.on_base.times(number) > 0
  }
}

pub spec fn Runners.times(self, number: Int) -> Int {
  [@first, @second, @third].count(base => base is some(runner) and runner == number)
}
