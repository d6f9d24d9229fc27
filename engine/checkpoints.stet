// What replay.stet needs in order to record a match in parts: a way to start in the middle, and a
// note of which variables the players have used since. Playing a match needs none of this.

part of game

// Enough of a match to play on from, as it is just before the players think.
internal data Checkpoint {
  tick: Size,
  score: Score,
  ruling: Ruling,
  ball: Ball,
  robots: Robots,
  referee: Referee,
  calls: [u8?; player_count],        // What each player said in the tick before.
  memories: [Memory; player_count],  // A variable that's always set before it's read may be left 0.
} where score.home + score.away <= tick

// Skips to a later tick. The frames after that are right, but for variables that the checkpoint
// left out and that haven't been set since.
internal fn Match.skip_to(edit self, checkpoint: Checkpoint) {
  require checkpoint.tick <= @ticks

  claim @frame.tick == checkpoint.tick and @ticks == old @ticks

  @referee = checkpoint.referee
  @frame.tick = checkpoint.tick
  @frame.score = checkpoint.score
  @frame.ruling = checkpoint.ruling
  @frame.ball = checkpoint.ball
  @frame.robots = checkpoint.robots
  for player, edit thought in @frame.thoughts {
    thought.memory = checkpoint.memories[player]
    thought.orders.say = checkpoint.calls[player]
  }

  _ = @frame.consult(@lineup, @period())
}

// Says whether two matches differ only in their players' variables.
internal fn Match.is_like(self, other: Match) -> Bool {
  @lineup == other.lineup
    and @referee.is_same_as(other.referee)
    and @ticks == other.ticks
    and @frame.without_memories() == other.frame.without_memories()
}

internal fn Frame.without_memories(self) -> Frame {
  Frame {
    ..self,
    thoughts: per_player(player => Thought { ..@thoughts[player], memory: Thought {}.memory }),
  }
}

// Which of its variables each player has read, and which it has set.
pub type Usages = [Usage; player_count]

// Says that two frames have the same values for all the variables that were read.
pub spec fn read_variables_agree(usages: Usages, a: Frame, b: Frame) -> Bool {
  every p: Player { usages[p].agrees(a.thoughts[p].memory, b.thoughts[p].memory) }
}

// Says that `after` has the variables that were set from `changes`, and the others from `before`.
pub spec fn set_variables_carry_over(
  usages: Usages,
  before: Frame,
  changes: Frame,
  after: Frame,
) -> Bool {
  every p: Player {
    usages[p].updates(
      before.thoughts[p].memory,
      changes.thoughts[p].memory,
      after.thoughts[p].memory,
    )
  }
}

// Plays one tick, and returns how the players used their variables.
internal fn Match.step_and_note(edit self) -> Usages {
  require not @is_over()

  claim self == (old self).next()

  // A variable that nobody read makes no difference.
  claim every other: Match {
    if other.is_like(old self) and read_variables_agree(result, old @frame, other.frame) {
      other.next().is_like(self)
        and set_variables_carry_over(result, other.frame, @frame, other.next().frame)
    }
  }

  spec before = self
  @advance()
  usages = @frame.consult(@lineup, @period())
  prove every other: Match {
    if other.is_like(before) and read_variables_agree(usages, before.frame, other.frame) {
      other.next().is_like(self)
        and set_variables_carry_over(usages, other.frame, @frame, other.next().frame)
    }
  } by {
    tables_stay_alike(before, other)
    prove self == before.next()
    prove other.next().frame.follows_from(other.frame, @lineup, @period())

    prove every p: Player {
      usages[p].explains(
        @frame.thoughts[p],
        other.frame.thoughts[p].memory,
        other.next().frame.thoughts[p],
      )
    }

    prove other.next().frame.without_memories() == @frame.without_memories()
  }

  usages
}

// The physics and the referee take no notice of variables.
proof fn tables_stay_alike(a: Match, b: Match) {
  require b.is_like(a), not a.is_over()
  claim a.next().referee == b.next().referee
  claim Frame { ..a.next().frame, senses: a.frame.senses, thoughts: a.frame.thoughts }
    == Frame { ..b.next().frame, senses: a.frame.senses, thoughts: a.frame.thoughts }

  prove a.next().table() == a.table().next(a.frame.orders())
  prove b.next().table() == b.table().next(b.frame.orders())
}

// Says that `usage` covers all that a thought took from its variables, and did to them.
spec fn is_explained(
  usage: Usage,
  wearers: Wearers,
  period: Period,
  memory: Memory,
  senses: Senses,
  thought: Thought,
) -> Bool {
  every other: Memory {
    if usage.agrees(memory, other) {
      usage.explains(thought, other, wearers.think(period, other, senses).0)
    }
  }
}
