// Tells a game's story in words, from its scorebook.
import ./players { Roster }
import ./scorebook { Club, Half, Play, Runners, Score, Scorebook, Substitution }

pub data Cast { name: Text, roster: Roster }

type Teams { away: read Cast, home: read Cast }

fn Teams.team(self, club: Club) -> read Cast {
  match club {
    :away => @away
    :home => @home
  }
}

pub fn tell(book: Scorebook, away: Cast, home: Cast) -> Text {
  teams = Teams { away, home }
  var lines: List<Text> = ["{away.name} at {home.name}"]
  for club in Club.all {
    team = teams.team(club)
    starter = team.roster.name_of(book.starters(club).pitcher)
    lines.push("{starter} starts on the mound for {team.name}.")
  }

  var score = Score { away: 0, home: 0 }
  for half in book.halves {
    lines.push("")
    lines += tell_half(half, teams, edit score)
  }

  lines.push("")
  lines.push("Final: {tell_score(score, teams)}.")
  lines += line_score(book, teams)
  lines.join("\n") + "\n"
}

fn tell_half(half: Half, teams: Teams, edit score: Score) -> List<Text> {
  batting = teams.team(half.batting)
  which = if half.batting is :away { "Top" } else { "Bottom" }
  var lines: List<Text> = ["{which} of the {ordinal(half.inning)}, {batting.name} batting"]
  for event in half.events {
    match event {
      :substitution(made) => lines.push("  * {tell_substitution(made, teams.team(made.club))}")
      :play(play) => {
        edit runs = if half.batting is :away { score.away } else { score.home }
        runs += play.scored.size
        update = if play.scored.is_empty() { "" } else { " {tell_score(score, teams)}." }
        lines.push("  {tell_play(play, batting.roster)}{update}")
      }
    }
  }

  if half.outs < 3 { lines.push("  It's a walk-off!") }
  fates = "{half.outs} out, {half.runs} scored, {half.left_on_base} left on base"
  lines.push("  ({half.batters} batted: {fates})")
  lines
}

fn tell_score(score: Score, teams: Teams) -> Text {
  "{teams.away.name} {score.away}, {teams.home.name} {score.home}"
}

fn tell_substitution(made: Substitution, team: Cast) -> Text {
  verb = match made.action {
    :replace_pitcher => "relieves"
    :pinch_hit => "pinch-hits for"
    :pinch_run => "pinch-runs for"
  }

  (entering, leaving) = (team.roster.name_of(made.entering), team.roster.name_of(made.leaving))
  "{team.name}: {entering} {verb} {leaving}, by instruction {made.instruction}."
}

fn tell_play(play: Play, roster: Roster) -> Text {
  var sentences: List<Text> = ["{roster.name_of(play.batter)} {tell_outcome(play)}"]
  for runner in play.put_out {
    if runner != play.batter { sentences.push("{roster.name_of(runner)} is out at second.") }
  }

  scorers = play.scored.filter(it => it != play.batter).map(it => copy roster.name_of(it))
  if not scorers.is_empty() {
    sentences.push("{and_list(scorers)} {if scorers.size == 1 { "scores" } else { "score" }}.")
  }

  if not play.put_out.is_empty() { sentences.push("{play.outs.with_noun("out", "outs")}.") }
  if play.outs < 3 and tell_runners(play.on_base) is some(runners) { sentences.push(runners) }
  sentences.join(" ")
}

// The count of pitches picks among the wordings, so a game always reads the same.
fn tell_outcome(play: Play) -> Text {
  wordings: List<Text> = match play.outcome {
    :strikeout => [
      "is caught looking.",
      "chases one in the dirt for strike three.",
      "strikes out swinging.",
    ]
    :walk => ["walks on {play.pitches} pitches."]
    :single => [
      "singles up the middle.",
      "bloops a single over the infield.",
      "lines a single to right.",
    ]
    :double => ["doubles into the gap.", "doubles off the fence.", "rips a double down the line."]
    :triple => ["triples into the corner!", "triples into the tall grass!"]
    :home_run => [
      "homers over the fence!",
      "homers into the parking lot!",
      "homers onto a neighbor's roof!",
    ]
    :ground_out => [
      "grounds out to short.",
      "is thrown out on a dribbler.",
      "grounds out to second.",
      "bounces out to third.",
    ]
    :double_play => ["grounds into a double play."]
    :pop_out => ["pops out to short.", "fouls out to the catcher.", "pops out to first."]
    :fly_out => ["flies out to left.", "flies out to right.", "flies out to deep center."]
    :sacrifice_fly => ["lifts a sacrifice fly."]
  }

  wordings[play.pitches % wordings.size]
}

fn tell_runners(runners: Runners) -> Text? {
  var bases = List<Text>()
  if runners.first is not none { bases.push("first") }
  if runners.second is not none { bases.push("second") }
  if runners.third is not none { bases.push("third") }
  match bases.size {
    0 => none
    1 => "Runner on {bases[0]}."
    2 => "Runners on {and_list(bases)}."
    else => "Bases loaded."
  }
}

fn and_list(words: [Text]) -> Text {
  require words.size >= 1

  last = words.size - 1
  if last == 0 { words[0] } else { "{words[..last].join(", ")} and {words[last]}" }
}

fn ordinal(number: Int) -> Text {
  suffix = match (number / 10 % 10, number % 10) {
    (1, _) => "th"
    (_, 1) => "st"
    (_, 2) => "nd"
    (_, 3) => "rd"
    else => "th"
  }

  "{number}{suffix}"
}

// The names come last, so that the columns line up whatever their width.
fn line_score(book: Scorebook, teams: Teams) -> List<Text> {
  innings = book.halves.size.ceil_div(2)
  var lines: List<Text> = [row(List.filled_by(innings, i => "{i + 1}"), "R", "H")]
  for club in Club.all {
    halves = book.halves.filter(half => half.batting == club)
    var cells = halves.map(half => "{half.runs}")
    if cells.size < innings { cells.push("X") }
    hits = halves.sum(half => half.events.count(it => it is :play(play) and play.outcome.is_hit))
    lines.push("{row(cells, "{book.runs(club)}", "{hits}")}  {teams.team(club).name}")
  }

  lines
}

fn row(cells: [Text], runs: Str, hits: Str) -> Text {
  "{cells.map(cell => cell.pad_start(3)).join("")} |{runs.pad_start(3)}{hits.pad_start(3)}"
}
