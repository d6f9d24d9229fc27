// Plays a match and counts what happens in it, without keeping its frames.

import ../game { Match }
import ../pitch { player_count }
import ./counts { Counts }
import ./lookout { Lookout }

// Like a Match, this owns no memory.
pub type Reporter {
  pub readonly game: Match,
  pub readonly counts: [Counts; player_count] = [Counts {}; player_count],
  lookouts: [Lookout; player_count] = [Lookout {}; player_count],
}

pub fn Reporter.new(game: Match) -> Reporter {
  require game.frame.tick == 0

  Reporter { game }
}

// Plays one tick.
pub fn Reporter.step(edit self) {
  require not @game.is_over()

  for player in 0..player_count {
    said = @game.frame.thoughts[player].orders.say
    @lookouts[player].note(@game.frame.senses[player], said, edit @counts[player])
  }

  @game.step()
}

// Returns this reporter as it will be at full time.
pub fn Reporter.finished(self) -> Reporter {
  var reporter = copy self
  while not reporter.game.is_over() {
    decreases reporter.game.ticks - reporter.game.frame.tick

    reporter.step()
  }

  reporter
}
