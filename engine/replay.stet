// Records a match on several cores, each of which plays the part after one checkpoint.

import parallel

import ./game { Checkpoint, Frame, Match }
import ./pitch { player_count }
import ./program { variable_count }

// For each player's variables, how many of a part's frames go by before it's first set.
type Delays = [[Size; variable_count]; player_count]

// Returns what `start.record()` would. `start` is at its first kickoff, and the checkpoints are
// from the same match, in order.
pub fn record_in_parts(start: Match, checkpoints: [Checkpoint]) -> List<Frame> {
  var frames = List.filled(start.ticks + 1, start.frame), bounds: List<Int> = [1]
  for checkpoint in checkpoints { bounds.push(checkpoint.tick + 1) }
  bounds.push(frames.size)

  delays = parallel.map_parts(edit frames, bounds, (part, edit stretch) => {
    var game = copy start
    if part > 0 { game.skip_to(checkpoints[part - 1]) }
    record_part(edit game, edit stretch)
  })

  // Until a variable is set, it has the value that the part before ended with.
  for part in 1..delays.size {
    first = bounds[part]
    for player in 0..player_count {
      for variable, delay in delays[part][player] {
        value = frames[first - 1].thoughts[player].memory[variable]
        if delay == 0 or frames[first].thoughts[player].memory[variable] == value { continue }

        for edit frame in frames[first..first + delay] {
          frame.thoughts[player].memory[variable] = value
        }
      }
    }
  }

  frames
}

fn record_part(edit game: Match, edit frames: [Frame]) -> Delays {
  claim never allocates
  claim never frees

  var delays = [[Size(frames.size); variable_count]; player_count], seen = [u64(0); player_count]
  for i, edit frame in frames {
    game.step()
    frame = game.frame
    for player in 0..player_count {
      while seen[player] != game.variables_set[player] {
        variable = (seen[player] ^ game.variables_set[player]).trailing_zeros()
        delays[player][variable] = i
        seen[player] |= u64(1) << variable
      }
    }
  }

  delays
}
