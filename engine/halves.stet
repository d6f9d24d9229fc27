// The rules for substitutes, over a whole match. They're stated from the teams as they were
// entered, and don't use engine/lineup.stet's idea of half time.

part of game

spec fn is_in_first_half(tick: Int, ticks: Int) -> Bool { 2 * tick <= ticks }

// A starter gives all of its shirt's orders for the first half, and its substitute all of those for
// the second. Each starts with its variables at 0, and from then on has just its own.
pub proof fn each_plays_its_own_half(
  home: Team,
  away: Team,
  seed: Int,
  ticks: Size,
  tick: Size,
  player: Player,
) {
  require tick <= ticks

  spec team = if side_of(player) == :home { home } else { away }
  spec start = Match.new(home, away, seed, ticks)
  spec frame = start.after(tick).frame
  spec senses = frame.senses[player]
  spec blank = Thought {}.memory
  spec kept = if tick == 0 { blank } else { start.after(tick - 1).frame.thoughts[player].memory }

  // A frame's orders are carried out in the next tick.
  claim frame.thoughts[player] == match team.substitutes[shirt_of(player) - 1] {
    some(substitute) if not is_in_first_half(tick + 1, ticks) =>
      think(substitute, if is_in_first_half(tick, ticks) { blank } else { kept }, senses)
    else => think(team.programs[shirt_of(player) - 1], kept, senses)
  }

  lineup_is_kept(start, tick - 1)

  // The shirt has the players that its team named, and a step consults the one whose period it is.
  prove start.lineup[player].starter == team.programs[shirt_of(player) - 1]
  prove start.lineup[player].substitute == team.substitutes[shirt_of(player) - 1]
  if tick > 0 {
    prove frame.follows_from(start.after(tick - 1).frame, start.lineup, period_of(tick, ticks))
  }
}

proof fn lineup_is_kept(game: Match, ticks: Int) {
  claim game.after(ticks).lineup == game.lineup

  if ticks > 0 { lineup_is_kept(game, ticks - 1) }
}

spec fn starters_of(team: Team) -> Team { Team { name: team.name, programs: team.programs } }

// Half time does nothing but change the programs. Take a match of any other length, with the same
// starters and seed and no substitutes. Both have the same frames until a substitute comes on, and
// in that frame only the thoughts can differ.
pub proof fn half_time_changes_nothing_else(
  home: Team,
  away: Team,
  seed: Int,
  ticks: Size,
  other_ticks: Size,
  tick: Size,
) {
  spec has_none = home == starters_of(home) and away == starters_of(away)

  require tick <= min(ticks, other_ticks), has_none or is_in_first_half(tick, ticks)
  decreases tick

  spec start = Match.new(home, away, seed, ticks)
  spec other_start = Match.new(starters_of(home), starters_of(away), seed, other_ticks)
  spec game = start.after(tick)
  spec other = other_start.after(tick)

  claim game.referee == other.referee
  claim Frame { ..game.frame, thoughts: other.frame.thoughts } == other.frame
  claim if has_none or is_in_first_half(tick + 1, ticks) { game.frame == other.frame }

  if tick > 0 {
    half_time_changes_nothing_else(home, away, seed, ticks, other_ticks, tick - 1)
    spec (a, b) = (start.after(tick - 1), other_start.after(tick - 1))
    prove game.table() == a.table().next(a.frame.orders())
    prove other.table() == b.table().next(b.frame.orders())
    prove every p: Player { game.frame.senses[p] == other.frame.senses[p] }
  }

  prove every p: Player {
    if has_none or is_in_first_half(tick + 1, ticks) {
      game.frame.thoughts[p] == other.frame.thoughts[p]
    }
  } by {
    each_plays_its_own_half(home, away, seed, ticks, tick, p)
    each_plays_its_own_half(starters_of(home), starters_of(away), seed, other_ticks, tick, p)
  }
}
