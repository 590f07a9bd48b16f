// Ties each dugout to what the scorebook has said about it so far, for the claims on `play`.
part of game

// The players who have appeared, and those who were replaced, are just those that these lines say.
spec fn Dugout.matches(self, events: [Event]) -> Bool {
  every number: Number {
    @side.has_appeared(number) == scorebook.has_appeared(events, @club, @starters, number)
      and @side.replaced.has(number) == scorebook.was_replaced(events, @club, number)
  }
}

spec fn Dugout.is_recorded_in(self, halves: [Half]) -> Bool {
  @matches(events_of(halves)) and scorebook.names_active_players(halves, @club, @starters)
}

spec fn Dugout.is_run_by(self, visitors: Entrant, hosts: Entrant) -> Bool {
  @instructions == if @club is :away { visitors.plan.instructions } else { hosts.plan.instructions }
}

spec fn Dugout.is_same_team(self, before: Dugout) -> Bool {
  @club == before.club and @starters == before.starters and @instructions == before.instructions
}

spec fn Dugout.has_no_substitution_since(self, before: Dugout) -> Bool {
  @is_same_team(before)
    and @side.order == before.side.order
    and @side.on_mound == before.side.on_mound
    and @side.replaced == before.side.replaced
}

spec fn Dugout.is_after(
  self,
  before: Dugout,
  events: [Event],
  batting: Club,
  earlier: [Event],
) -> Bool {
  @is_same_team(before)
    and @matches(earlier + events)
    and scorebook.are_in_order(events, batting, earlier, @club, @starters)
}

spec fn Turn.events(self) -> [Event] {
  line_for(@in_field) + line_for(@at_bat) + [Event.play(@play)]
}

spec fn line_for(made: Substitution?) -> [Event] {
  if made is some(change) { [Event.substitution(change)] } else { [] }
}

spec fn Dugout.is_line_after(self, before: Dugout, event: Event, batting: Club) -> Bool {
  @is_same_team(before) and every number: Number {
    (was_known, was_gone) = (before.side.has_appeared(number), before.side.replaced.has(number))
    enters = scorebook.brings_in(event, @club, number)
    (if scorebook.takes_part(event, batting, @club, number) { was_known and not was_gone })
      and (if enters { not was_known })
      and @side.has_appeared(number) == (was_known or enters)
      and @side.replaced.has(number) == (was_gone or scorebook.takes_out(event, @club, number))
  }
}

spec fn Dugout.is_turn_after(self, before: Dugout, turn: Turn, batting: Club) -> Bool {
  (own, other) = if @club == batting {
    (turn.at_bat, turn.in_field)
  } else {
    (turn.in_field, turn.at_bat)
  }

  (if other is some(made) { made.club != @club })
    and if own is some(made) {
      @is_line_after(before, :substitution(made), batting)
        and @is_line_after(self, :play(turn.play), batting)
    } else {
      @is_line_after(before, :play(turn.play), batting)
    }
}

proof fn one_more_line(
  before: Dugout,
  after: Dugout,
  events: [Event],
  event: Event,
  batting: Club,
  earlier: [Event],
) {
  require before.is_after(before, events, batting, earlier),
    after.is_line_after(before, event, batting)
  claim after.is_after(before, events + [event], batting, earlier)
}

proof fn one_more_turn(
  before: Dugout,
  after: Dugout,
  events: [Event],
  turn: Turn,
  batting: Club,
  earlier: [Event],
) {
  require before.is_after(before, events, batting, earlier),
    after.is_turn_after(before, turn, batting)
  claim after.is_after(before, events + turn.events(), batting, earlier)

  second = if after.club != batting and turn.in_field is not none { after } else { before }
  third = if after.club == batting and turn.at_bat is not none { after } else { second }
  with_fielders = events + line_for(turn.in_field)
  with_batters = with_fielders + line_for(turn.at_bat)

  // A turn has up to three lines, and the dugout changes only at its own substitution.
  if turn.in_field is some(made) {
    one_more_line(before, second, events, :substitution(made), batting, earlier)
  }

  if turn.at_bat is some(made) {
    one_more_line(second, third, with_fielders, :substitution(made), batting, earlier)
  }

  one_more_line(third, after, with_batters, :play(turn.play), batting, earlier)
}

// The runners by their numbers.
spec fn named(bases: Bases, order: [BatterNumber]) -> Runners {
  require order.size == 9

  Runners {
    first: if bases.first is some(slot) { order[slot] } else { none },
    second: if bases.second is some(slot) { order[slot] } else { none },
    third: if bases.third is some(slot) { order[slot] } else { none },
  }
}

spec fn is_scored_in(events: [Event], half: HalfInning, side: Side) -> Bool {
  scorebook.plays_add_up(events)
    and half.batted.size == events.count(event => event is :play(_))
    and half.out.size == scorebook.outs_in(events)
    and half.scored.size == scorebook.runs_in(events)
    and scorebook.left_by(events) == named(half.bases, side.order)
    and every number: Number {
      scorebook.open_trips(events, number) == named(half.bases, side.order).times(number)
    }
}

// Whether the play tells what became of the half inning.
spec fn explains(play: Play, before: HalfInning, after: HalfInning, order: [BatterNumber]) -> Bool {
  require order.size == 9

  after.batted.size == before.batted.size + 1
    and after.out.size == before.out.size + play.put_out.size
    and after.scored.size == before.scored.size + play.scored.size
    and play.outs == after.out.size
    and named(before.bases, order).times(play.batter) == 0
    and (play.outs < 3 or play.scored.is_empty())
    and play.on_base == named(after.bases, order)
    and every number: Number {
      named(before.bases, order).times(number) + scorebook.trips_opened(:play(play), number)
        == play.on_base.times(number)
    }
}

// Whether the substitution tells what became of the runners' names.
spec fn hands_over_trip(
  made: Substitution,
  bases: Bases,
  before: [BatterNumber],
  after: [BatterNumber],
) -> Bool {
  opaque

  require before.size == 9 and after.size == 9

  every number: Number {
    named(bases, before).times(number) + scorebook.trips_opened(:substitution(made), number)
      == named(bases, after).times(number)
  }
}

spec fn Turn.explains(self, before: HalfInning, after: HalfInning, was: Side, now: Side) -> Bool {
  before.out.size < 3
    and explains(@play, before, after, now.order)
    and (if @in_field is some(made) { made.action is :replace_pitcher })
    and if @at_bat is some(made) {
      hands_over_trip(made, before.bases, was.order, now.order)
    } else {
      was.order == now.order
    }
}

proof fn one_more_play(
  events: [Event],
  turn: Turn,
  before: HalfInning,
  after: HalfInning,
  was: Side,
  now: Side,
) {
  require is_scored_in(events, before, was), turn.explains(before, after, was, now)
  claim is_scored_in(events + turn.events(), after, now)

  moved = events + line_for(turn.in_field) + line_for(turn.at_bat)
  prove events + turn.events() == moved + [Event.play(turn.play)]
  prove scorebook.plays_add_up(moved)
  prove every number: Number {
    scorebook.open_trips(moved, number) == named(before.bases, now.order).times(number)
  }

  prove scorebook.adds_up(turn.play, moved)
}

spec fn Dugout.is_tired_by_play(self, before: Dugout, play: Play, is_batting: Bool) -> Bool {
  (was, now) = (before.side.roster, @side.roster)
  now.differs_only_in_fatigue(was) and every number: Number {
    work = scorebook.work_of(play, is_batting, number, was.stamina_of(number))
    now.fatigue_of(number) == min(was.fatigue_of(number) + work, 100)
  }
}

spec fn Dugout.is_tired_by(self, before: Dugout, events: [Event], is_batting: Bool) -> Bool {
  (was, now) = (before.side.roster, @side.roster)
  now.differs_only_in_fatigue(was) and every number: Number {
    work = scorebook.work_in(events, is_batting, number, was.stamina_of(number))
    now.fatigue_of(number) == min(was.fatigue_of(number) + work, 100)
  }
}

proof fn more_work(
  start: Dugout,
  before: Dugout,
  after: Dugout,
  events: [Event],
  turn: Turn,
  is_batting: Bool,
) {
  require before.is_tired_by(start, events, is_batting),
    after.is_tired_by_play(before, turn.play, is_batting)
  claim after.is_tired_by(start, events + turn.events(), is_batting)
}
