// Records a match on several cores, each of which plays the part after one checkpoint.
//
// Nothing here trusts the checkpoints. Each part has to start where the one before it ended, but
// for variables that it doesn't read. Those are filled in afterward.

import parallel

import ./game { Checkpoint, Frame, Match, Usages, read_variables_agree, set_variables_carry_over }
import ./machine { Usage, Variable, has_variable }
import ./pitch { Player, player_count }
import ./program { variable_count }

// For each player's variables, how many of a part's frames go by before it's first set.
type Delays = [[Size; variable_count]; player_count]

data Part { end: Match, usages: Usages, delays: Delays }

// Returns what `start.record()` would, or none if a checkpoint isn't from that match.
pub fn record_in_parts(start: Match, checkpoints: [Checkpoint]) -> List<Frame>? {
  require start.frame.tick == 0

  claim terminates
  claim if result is some(frames) { frames.size == start.ticks + 1 and start.is_shown_by(frames) }

  var frames = List.filled(start.ticks + 1, start.frame)
  starts = starts_of(start, checkpoints)
  bounds = List.filled_by(starts.size + 1, k => if k < starts.size {
    starts[k].frame.tick + 1
  } else {
    frames.size
  })

  parts = parallel.map_parts(
    edit frames,
    bounds,
    (k, edit stretch) => record_part(starts[k], edit stretch),
  )
  prove every k in 0..parts.size {
    parts[k].is_record(starts[k], frames[bounds[k]..bounds[k + 1]])
  }

  spec recorded = frames
  for k, part in parts {
    invariant every i in 0..bounds[k] { frames[i] == start.after(i).frame }
    invariant every i in bounds[k]..frames.size { frames[i] == recorded[i] }
    invariant start.after(bounds[k] - 1).is_like(if k == 0 { start } else { parts[k - 1].end })

    first = bounds[k]
    before = copy frames[first - 1]
    if not starts[k].is_like(if k == 0 { start } else { parts[k - 1].end }) { return none }
    if not reads_the_same(part.usages, starts[k].frame, before) { return none }

    spec real = start.after(first - 1)
    prove frames[first..bounds[k + 1]] == recorded[first..bounds[k + 1]]
    fill_in(edit frames[first..bounds[k + 1]], part, starts[k], before)
    prove real.is_like(starts[k]) and real.frame == before
    prove leads_to(real, frames[first..bounds[k + 1]], part.end)
    prove every i in first..bounds[k + 1] { frames[i] == start.after(i).frame } by {
      ticks_add_up(start, first - 1, i - first + 1)
    }

    proof ticks_add_up(start, first - 1, bounds[k + 1] - first)
  }

  frames
}

proof fn ticks_add_up(game: Match, first: Int, more: Int) {
  require first >= 0, more >= 0
  decreases more
  claim game.after(first).after(more) == game.after(first + more)

  if more > 0 { ticks_add_up(game, first, more - 1) }
}

// Returns the match at the start of each part. That's a tick after its checkpoint, which only has
// what's needed to play on from.
fn starts_of(start: Match, checkpoints: [Checkpoint]) -> List<Match> {
  claim result.size > 0 and result[0] == start and are_in_order(result, start.ticks)

  var starts: List<Match> = [start], latest = start.frame.tick
  for checkpoint in checkpoints {
    invariant every game in starts { game.frame.tick <= latest }

    if checkpoint.tick < latest or checkpoint.tick >= start.ticks { continue }

    var game = copy start
    game.skip_to(checkpoint)
    game.step()
    latest = game.frame.tick
    starts.push(game)
  }

  starts
}

spec fn are_in_order(starts: [Match], ticks: Int) -> Bool {
  every j in 0..starts.size {
    starts[j].ticks == ticks
      and starts[j].frame.tick <= ticks
      and every i in 0..j { starts[i].frame.tick <= starts[j].frame.tick }
  }
}

// Says that `frame`, which is a part's frame i, is `real` once it has been filled in from `before`.
spec fn stands_for(frame: Frame, real: Frame, i: Int, delays: Delays, before: Frame) -> Bool {
  frame.without_memories() == real.without_memories() and every p: Player, v: Variable {
    real.thoughts[p].memory[v]
      == (if i < delays[p][v] { before } else { frame }).thoughts[p].memory[v]
  }
}

// Says that frames which were played from `start` would do for any match that's like it, and has
// the same values for the variables that were read.
spec fn Part.is_record(self, start: Match, frames: [Frame]) -> Bool {
  opaque

  (every p: Player, v: Variable { @delays[p][v] <= frames.size })
    and @leaves_alone(start.frame, frames)
    and every real: Match {
      if real.is_like(start) and read_variables_agree(@usages, start.frame, real.frame) {
        real.after(frames.size).is_like(@end) and every i in 0..frames.size {
          stands_for(frames[i], real.after(i + 1).frame, i, @delays, real.frame)
        }
      }
    }
}

spec fn Part.leaves_alone(self, start: Frame, frames: [Frame]) -> Bool {
  every i in 0..frames.size {
    every p: Player, v: Variable {
      i >= @delays[p][v] or frames[i].thoughts[p].memory[v] == start.thoughts[p].memory[v]
    }
  }
}

// Says that a match that's like `start` follows this one, if it agrees on what has been read.
spec fn is_followed(game: Match, start: Match, usages: Usages, ticks: Int) -> Bool {
  opaque

  every real: Match {
    if real.is_like(start) and read_variables_agree(usages, start.frame, real.frame) {
      real.after(ticks).is_like(game)
        and set_variables_carry_over(usages, real.frame, game.frame, real.after(ticks).frame)
    }
  }
}

fn record_part(start: Match, edit frames: [Frame]) -> Part {
  proved require frames.size <= start.ticks - start.frame.tick
  claim result.is_record(start, frames)
  claim never allocates
  claim never frees

  var game = copy start, usages = [Usage {}; player_count]
  var delays = [[Size(frames.size); variable_count]; player_count]
  spec var history: List<Usages> = []
  for i in 0..frames.size {
    // Any match that's like `start`, and agrees on what has been read so far, has kept up with
    // this.
    invariant game == start.after(i) and is_followed(game, start, usages, i)
    invariant history.size == i and every j in 0..i {
      frames[j] == start.after(j + 1).frame
        and is_followed(start.after(j + 1), start, history[j], j + 1)
        and is_before(history[j], j, usages, delays)
    }

    spec (was, earlier) = (game, usages)
    latest = game.step_and_note()
    frames[i] = game.frame
    note(edit usages, edit delays, latest, i, proof_only(frames.size))
    proof is_still_followed(was, game, start, earlier, latest, usages, i)
    spec history = history + [usages]
  }

  part = Part { end: game, usages, delays }
  prove every real: Match {
    if real.is_like(start) and read_variables_agree(usages, start.frame, real.frame) {
      every i in 0..frames.size {
        stands_for(frames[i], real.after(i + 1).frame, i, delays, real.frame)
      }
    }
  } by {
    prove every i in 0..frames.size {
      stands_for(frames[i], real.after(i + 1).frame, i, delays, real.frame)
    } by {
      frame_stands_for(start, real, i, history[i], usages, delays)
    }
  }

  part
}

// Says that a variable's delay is behind us once it has been set, and is the whole part until then.
spec fn are_delays(delays: Delays, usages: Usages, now: Int, size: Int) -> Bool {
  every p: Player, v: Variable {
    if has_variable(usages[p].were_set, v) { delays[p][v] < now } else { delays[p][v] == size }
  }
}

// Says that `then` could be the usage up to frame i.
spec fn is_before(then: Usages, i: Int, usages: Usages, delays: Delays) -> Bool {
  every p: Player, v: Variable {
    has_variable(then[p].were_set, v) == (delays[p][v] <= i)
      and (not has_variable(then[p].were_read, v) or has_variable(usages[p].were_read, v))
  }
}

// Adds frame i's usage.
fn note(edit usages: Usages, edit delays: Delays, latest: Usages, i: Size, size: ProofOnly<Int>) {
  proved require are_delays(delays, usages, i, size), i < size
  claim every p: Player { usages[p] == (old usages)[p].then(latest[p]) }
  claim every p: Player, v: Variable {
    delays[p][v] == delay_after((old delays)[p][v], (old usages)[p], latest[p], v, i)
  }

  for p in 0..player_count {
    delay_new(edit delays[p], usages[p], latest[p], i)
    usages[p] = usages[p].then(latest[p])
  }
}

spec fn delay_after(delay: Int, usage: Usage, latest: Usage, v: Variable, i: Int) -> Int {
  if has_variable(latest.were_set, v) and not has_variable(usage.were_set, v) { i } else { delay }
}

inline fn delay_new(edit delays: [Size; variable_count], usage: Usage, latest: Usage, i: Size) {
  claim every v: Variable {
    delays[v] == delay_after((old delays)[v], usage, latest, v, i)
  }

  new = latest.were_set & ~usage.were_set

  if new == 0 { return }

  for v in 0..variable_count {
    if has_variable(new, v) { delays[v] = i }
  }
}

proof fn is_still_followed(
  was: Match,
  game: Match,
  start: Match,
  earlier: Usages,
  latest: Usages,
  usages: Usages,
  i: Int,
) {
  require i >= 0, was == start.after(i), is_followed(was, start, earlier, i)
  require every p: Player { usages[p] == earlier[p].then(latest[p]) }
  require every other: Match {
    if other.is_like(was) and read_variables_agree(latest, was.frame, other.frame) {
      other.next().is_like(game)
        and set_variables_carry_over(latest, other.frame, game.frame, other.next().frame)
    }
  }

  require game == was.next()
  claim is_followed(game, start, usages, i + 1)

  prove set_variables_carry_over(earlier, start.frame, was.frame, was.frame)
  prove set_variables_carry_over(latest, was.frame, game.frame, game.frame)
  prove every real: Match {
    if real.is_like(start) and read_variables_agree(usages, start.frame, real.frame) {
      real.after(i + 1).is_like(game)
        and set_variables_carry_over(usages, real.frame, game.frame, real.after(i + 1).frame)
    }
  } by {
    prove read_variables_agree(earlier, start.frame, real.frame)
    prove real.after(i).is_like(was)
      and set_variables_carry_over(earlier, real.frame, was.frame, real.after(i).frame)
    prove read_variables_agree(latest, was.frame, real.after(i).frame)
    prove real.after(i + 1) == real.after(i).next()
  }
}

proof fn frame_stands_for(
  start: Match,
  real: Match,
  i: Int,
  then: Usages,
  usages: Usages,
  delays: Delays,
) {
  require real.is_like(start), read_variables_agree(usages, start.frame, real.frame)
  require is_followed(start.after(i + 1), start, then, i + 1), is_before(then, i, usages, delays)
  claim stands_for(start.after(i + 1).frame, real.after(i + 1).frame, i, delays, real.frame)

  unfold is_followed(start.after(i + 1), start, then, i + 1)
  prove read_variables_agree(then, start.frame, real.frame)
}

fn reads_the_same(usages: Usages, a: Frame, b: Frame) -> Bool {
  claim result == read_variables_agree(usages, a, b)

  every p in 0..player_count {
    every v in 0..variable_count {
      not has_variable(usages[p].were_read, v) or a.thoughts[p].memory[v] == b.thoughts[p].memory[v]
    }
  }
}

// Says that a match goes on with these frames, and is then like `end`.
spec fn leads_to(game: Match, frames: [Frame], end: Match) -> Bool {
  game.after(frames.size).is_like(end)
    and every i in 0..frames.size { frames[i] == game.after(i + 1).frame }
}

// Until a variable is set, it has the value that it had in the frame before the part.
fn fill_in(edit frames: [Frame], part: Part, start: Match, before: Frame) {
  proved require part.is_record(start, frames),
    read_variables_agree(part.usages, start.frame, before)
  claim every real: Match {
    if real.frame == before and real.is_like(start) { leads_to(real, frames, part.end) }
  }

  for p in 0..player_count {
    for v in 0..variable_count {
      invariant every i in 0..frames.size {
        is_filled(frames[i], (old frames)[i], i, part.delays, before, p, v)
      }

      value = before.thoughts[p].memory[v]
      if value != start.frame.thoughts[p].memory[v] {
        set_in(edit frames, part.delays[p][v], p, v, value)
      }
    }
  }

  prove every real: Match {
    if real.frame == before and real.is_like(start) { leads_to(real, frames, part.end) }
  } by {
    prove every i in 0..frames.size { frames[i] == real.after(i + 1).frame } by {
      prove stands_for((old frames)[i], real.after(i + 1).frame, i, part.delays, before)
      are_the_same(frames[i], real.after(i + 1).frame)
    }
  }
}

// Says that the variables before one player's have been filled in, in a part's frame i.
spec fn is_filled(
  frame: Frame,
  recorded: Frame,
  i: Int,
  delays: Delays,
  before: Frame,
  player: Int,
  variable: Int,
) -> Bool {
  frame.without_memories() == recorded.without_memories() and every p: Player, v: Variable {
    is_done = p < player or p == player and v < variable
    frame.thoughts[p].memory[v]
      == (if is_done and i < delays[p][v] { before } else { recorded }).thoughts[p].memory[v]
  }
}

spec fn with_value(frame: Frame, p: Player, v: Variable, value: i16) -> Frame {
  claim result.without_memories() == frame.without_memories()
  claim every q: Player, w: Variable {
    result.thoughts[q].memory[w]
      == if q == p and w == v { value } else { frame.thoughts[q].memory[w] }
  }

  var changed = frame
  changed.thoughts[p].memory[v] = value
  changed
}

fn set_in(edit frames: [Frame], count: Size, p: Player, v: Variable, value: i16) {
  proved require count <= frames.size
  claim every i in 0..frames.size {
    frames[i] == if i < count { with_value((old frames)[i], p, v, value) } else { (old frames)[i] }
  }

  for i in 0..count { frames[i].thoughts[p].memory[v] = value }
}

proof fn are_the_same(a: Frame, b: Frame) {
  require a.without_memories() == b.without_memories()
  require every p: Player, v: Variable { a.thoughts[p].memory[v] == b.thoughts[p].memory[v] }
  claim a == b
}
