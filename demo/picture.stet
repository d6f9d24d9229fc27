// Draws a frame as text, with the home team attacking to the right.

import soccer { Frame, Robot, Shirt, Side, Vector, cm, goal_line, goal_post, side_board }

// The part of the table that one character covers.
const cell_width = 4 * cm
const cell_height = 8 * cm

const columns = 2 * goal_line / cell_width
const rows = 2 * side_board / cell_height

pub fn label(side: Side, shirt: Shirt) -> Text {
  if side == :home { "H{shirt}" } else { "A{shirt}" }
}

// If there's a `watcher`, that player's cone is drawn in dots.
pub fn draw(frame: Frame, watcher: Int?) -> Text {
  var grid = List.filled_by(rows, row => {
    List.filled_by(columns, column => {
      is_lit = watcher is some(player) and is_in_cone(frame.robots[player], center_of(row, column))
      if is_lit { u8('.') } else { u8(' ') }
    })
  })

  for side in Side.all {
    for shirt in 1..=soccer.team_size {
      (row, column) = cell_of(frame.robots[side.player(shirt)].at)
      grid[row][column - 1..column + 1].copy_from(label(side, shirt).bytes)
    }
  }

  (ball_row, ball_column) = cell_of(frame.ball.at)
  grid[ball_row][ball_column] = 'o'

  board = "+{"-".repeat(columns)}+"
  var lines: List<Text> = [board]
  for row, cells in grid {
    end = if center_of(row, 0).y.abs() < goal_post { ":" } else { "|" }
    lines.push("{end}{cells.utf8_lossy()}{end}")
  }

  lines.push(board)
  lines.join("\n")
}

fn center_of(row: Int, column: Int) -> Vector {
  Vector {
    x: column * cell_width + cell_width / 2 - goal_line,
    y: side_board - row * cell_height - cell_height / 2,
  }
}

// A ball that's over a goal line is drawn in the last column.
fn cell_of(place: Vector) -> (Int, Int) {
  ((side_board - place.y) / cell_height, ((place.x + goal_line) / cell_width).clamp(0, columns - 1))
}

fn is_in_cone(robot: Robot, place: Vector) -> Bool {
  Int(i8.wrap(place.minus(robot.at).angle() -% robot.camera)).abs() <= 16
}
