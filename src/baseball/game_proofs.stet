// Ties each dugout to what the scorebook has said about it so far, for the claims on `play`.
part of game

// The players who have appeared, and those who were replaced, are just those that these lines say.
spec fn Dugout.matches(self, events: [Event]) -> Bool {
  every number: Number {
    @side.has_appeared(number) == scorebook.has_appeared(events, @club, @starters, number)
      and @side.replaced.has(number) == scorebook.was_replaced(events, @club, number)
  }
}

spec fn Dugout.is_recorded_in(self, halves: [Half]) -> Bool {
  @matches(events_of(halves)) and scorebook.names_active_players(halves, @club, @starters)
}

spec fn Dugout.is_same_team(self, before: Dugout) -> Bool {
  @club == before.club and @starters == before.starters and @instructions == before.instructions
}

spec fn Dugout.is_after(
  self,
  before: Dugout,
  events: [Event],
  batting: Club,
  earlier: [Event],
) -> Bool {
  @is_same_team(before)
    and @matches(earlier + events)
    and scorebook.are_in_order(events, batting, earlier, @club, @starters)
}

spec fn Turn.events(self) -> [Event] {
  line_for(@in_field) + line_for(@at_bat) + [Event.play(@play)]
}

spec fn line_for(made: Substitution?) -> [Event] {
  if made is some(change) { [Event.substitution(change)] } else { [] }
}

spec fn Dugout.is_line_after(self, before: Dugout, event: Event, batting: Club) -> Bool {
  @is_same_team(before) and every number: Number {
    (was_known, was_gone) = (before.side.has_appeared(number), before.side.replaced.has(number))
    enters = scorebook.brings_in(event, @club, number)
    (if scorebook.takes_part(event, batting, @club, number) { was_known and not was_gone })
      and (if enters { not was_known })
      and @side.has_appeared(number) == (was_known or enters)
      and @side.replaced.has(number) == (was_gone or scorebook.takes_out(event, @club, number))
  }
}

spec fn Dugout.is_turn_after(self, before: Dugout, turn: Turn, batting: Club) -> Bool {
  (own, other) = if @club == batting {
    (turn.at_bat, turn.in_field)
  } else {
    (turn.in_field, turn.at_bat)
  }

  (if other is some(made) { made.club != @club })
    and if own is some(made) {
      @is_line_after(before, :substitution(made), batting)
        and @is_line_after(self, :play(turn.play), batting)
    } else {
      @is_line_after(before, :play(turn.play), batting)
    }
}

proof fn one_more_line(
  before: Dugout,
  after: Dugout,
  events: [Event],
  event: Event,
  batting: Club,
  earlier: [Event],
) {
  require before.is_after(before, events, batting, earlier),
    after.is_line_after(before, event, batting)
  claim after.is_after(before, events + [event], batting, earlier)
}

proof fn one_more_turn(
  before: Dugout,
  after: Dugout,
  events: [Event],
  turn: Turn,
  batting: Club,
  earlier: [Event],
) {
  require before.is_after(before, events, batting, earlier),
    after.is_turn_after(before, turn, batting)
  claim after.is_after(before, events + turn.events(), batting, earlier)

  second = if after.club != batting and turn.in_field is not none { after } else { before }
  third = if after.club == batting and turn.at_bat is not none { after } else { second }
  with_fielders = events + line_for(turn.in_field)
  with_batters = with_fielders + line_for(turn.at_bat)
  if turn.in_field is some(made) {
    one_more_line(before, second, events, :substitution(made), batting, earlier)
  }

  if turn.at_bat is some(made) {
    one_more_line(second, third, with_fielders, :substitution(made), batting, earlier)
  }

  one_more_line(third, after, with_batters, :play(turn.play), batting, earlier)
}
