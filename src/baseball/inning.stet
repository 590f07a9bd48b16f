// One team's turn at bat: the runners, the outs and the runs. There's no chance in here.
import json { Json }

pub const lineup_size = 9

// A place in the batting order. Runners are known by theirs, so a pinch runner carries on the trip
// that the batter began.
pub type Slot = Int where 0 <= it < lineup_size

// What the batter did, whoever was on base. On a long hit the runners take an extra base.
pub type Swing =
  | strikeout
  | walk
  | single
  | long_single
  | double
  | long_double
  | triple
  | home_run
  | hard_grounder
  | slow_grounder
  | pop_up
  | deep_fly

// How a play goes in the scorebook.
pub table Outcome | is_hit: Bool | is_at_bat: Bool {
  strikeout       | false        | true
  walk            | false        | false
  single          | true         | true
  double          | true         | true
  triple          | true         | true
  home_run        | true         | true
  ground_out      | false        | true
  double_play     | false        | true
  pop_out         | false        | true
  fly_out         | false        | true
  sacrifice_fly   | false        | false
}

pub Outcome is Json

pub data Bases { first: Slot? = none, second: Slot? = none, third: Slot? = none }

// Returns the runners, starting with the one who's nearest to home.
pub fn Bases.runners(self) -> List<Slot> { runner(@third) + runner(@second) + runner(@first) }

fn runner(base: Slot?) -> List<Slot> {
  if base is some(slot) { [slot] } else { [] }
}

// Where a play leaves the batter and the runners.
pub data Movement { outcome: Outcome, bases: Bases, scored: List<Slot> = [], out: List<Slot> = [] }

spec fn times(slots: [Slot], slot: Int) -> Int { slots.count(each => each == slot) }

spec fn times_on(base: Slot?, slot: Int) -> Int {
  if base is some(there) and there == slot { 1 } else { 0 }
}

spec fn Bases.times(self, slot: Int) -> Int {
  times_on(@first, slot) + times_on(@second, slot) + times_on(@third, slot)
}

// Whether these runners could be on base when `next` is due up. They batted in the order that they
// stand in, and whoever has batted since is out or on base behind them. So nobody is on two bases,
// or is still on one when their turn comes around again.
pub spec fn Bases.came_before(self, next: Slot, outs: Int) -> Bool {
  (first, second, third) =
    (turns_ago(@first, next), turns_ago(@second, next), turns_ago(@third, next))
  (@first is none or 0 < first <= outs + 1)
    and (@second is none or first < second <= outs + 1 + runner(@first).size)
    and (@third is none
      or max(first, second) < third <= outs + 1 + runner(@first).size + runner(@second).size)
}

spec fn turns_ago(base: Slot?, next: Slot) -> Int {
  slot = base else return 0
  if slot <= next { next - slot } else { next + lineup_size - slot }
}

pub type HalfInning {
  pub readonly batted: List<Slot> = [],
  pub readonly out: List<Slot> = [],
  pub readonly scored: List<Slot> = [],
  pub readonly bases: Bases = Bases {},
}
  // Each time that someone has batted, they're out, they've scored or they're on base.
  claim every slot in 0..lineup_size {
    times(@batted, slot) == times(@out, slot) + times(@scored, slot) + @bases.times(slot)
  }
  claim @batted.size == @out.size + @scored.size + @bases.runners().size
  claim @out.size <= 3

pub fn HalfInning.new() -> HalfInning { HalfInning {} }

pub fn HalfInning.is_over(self) -> Bool { @out.size == 3 }

pub fn HalfInning.play(edit self, batter: Slot, swing: Swing) -> Movement {
  proved require @out.size < 3
  claim @batted == old @batted + [batter]
  claim if (old @bases).came_before(batter, old @out.size) {
    @bases.came_before((batter + 1) % lineup_size, @out.size)
  }

  // No run scores on the play that makes the third out.
  claim if @out.size == 3 { @scored == old @scored }

  movement = advance(@bases, @out.size, batter, swing)
  @batted.push(batter)
  @out.extend(movement.out)
  @scored.extend(movement.scored)
  @bases = movement.bases
  movement
}

fn advance(bases: Bases, outs: Int, batter: Slot, swing: Swing) -> Movement {
  proved require 0 <= outs < 3
  claim every slot in 0..lineup_size {
    times_on(batter, slot) + bases.times(slot)
      == times(result.out, slot) + times(result.scored, slot) + result.bases.times(slot)
  }

  claim 1 + bases.runners().size
    == result.out.size + result.scored.size + result.bases.runners().size
  claim if bases.came_before(batter, outs) {
    result.bases.came_before((batter + 1) % lineup_size, outs + result.out.size)
  }

  claim outs + result.out.size <= 3
  claim if outs + result.out.size == 3 { result.scored.is_empty() }

  Bases { first, second, third } = bases
  match swing {
    :walk => walk(bases, batter)
    :single => safe(:single, Bases { first: batter, second: first, third: second }, runner(third))
    :long_single =>
      safe(:single, Bases { first: batter, third: first }, runner(third) + runner(second))
    :double => safe(:double, Bases { second: batter, third: first }, runner(third) + runner(second))
    :long_double => safe(:double, Bases { second: batter }, bases.runners())
    :triple => safe(:triple, Bases { third: batter }, bases.runners())
    :home_run => safe(:home_run, Bases {}, bases.runners() + [batter])
    :strikeout => Movement { outcome: :strikeout, bases, out: [batter] }
    :pop_up => Movement { outcome: :pop_out, bases, out: [batter] }
    :deep_fly if outs == 2 or third is none => Movement { outcome: :fly_out, bases, out: [batter] }
    :deep_fly => Movement {
      outcome: :sacrifice_fly,
      bases: Bases { first, second },
      scored: runner(third),
      out: [batter],
    }
    :hard_grounder => grounder(bases, outs, batter, is_hard: true)
    :slow_grounder => grounder(bases, outs, batter, is_hard: false)
  }
}

fn safe(outcome: Outcome, bases: Bases, take scored: List<Slot>) -> Movement {
  Movement { outcome, bases, scored }
}

// Only the runners who are forced move up.
fn walk(bases: Bases, batter: Slot) -> Movement {
  Bases { first, second, third } = bases
  if first is none {
    return safe(:walk, Bases { first: batter, second, third }, [])
  }

  if second is none {
    return safe(:walk, Bases { first: batter, second: first, third }, [])
  }

  safe(:walk, Bases { first: batter, second: first, third: second }, runner(third))
}

// A hard one gets the runner from first too. The others move up, unless it ends the inning.
fn grounder(bases: Bases, outs: Int, batter: Slot, is_hard: Bool) -> Movement {
  Bases { first, second, third } = bases
  if outs == 2 {
    return Movement { outcome: :ground_out, bases, out: [batter] }
  }

  if is_hard and first is some(forced) {
    out: List<Slot> = [forced, batter]
    if outs == 1 {
      return Movement { outcome: :double_play, bases: Bases { second, third }, out }
    }

    return Movement {
      outcome: :double_play,
      bases: Bases { third: second },
      scored: runner(third),
      out,
    }
  }

  Movement {
    outcome: :ground_out,
    bases: Bases { second: first, third: second },
    scored: runner(third),
    out: [batter],
  }
}
