// A tabletop soccer arena for byte-programmed players. README.md describes the game, and
// PROGRAMS.md how to write a player.

pub module

// This covers every module in engine/, so each index, sum and conversion there has to be proved.
must only panic explicitly
must terminate

import ./engine/assembler
import ./engine/ball
import ./engine/fixture
import ./engine/game
import ./engine/geometry
import ./engine/lineup
import ./engine/machine
import ./engine/path
import ./engine/pitch
import ./engine/program
import ./engine/referee
import ./engine/report/counts
import ./engine/report/credit
import ./engine/report/flight
import ./engine/report/match_report
import ./engine/report/season_report
import ./engine/robot
import ./engine/senses
import ./engine/table
import ./engine/tournament

pub type Length = geometry.Length

pub type Player = pitch.Player

// Entering a team.
pub type Program = program.Program
pub type BadBytes = program.BadBytes
pub type ByteFault = program.ByteFault
pub type BadSource = assembler.BadSource
pub type SourceFault = assembler.SourceFault
pub type Team = lineup.Team

// Turns a program's text into a Program. `Program.from_bytes` loads one that's already in bytes.
pub fn assemble(source: Str) -> Program fails BadSource { assembler.assemble(source) }

// Playing.
pub type Match = game.Match
pub type Score = table.Score
pub type Tournament = tournament.Tournament
pub type Fixture = fixture.Fixture
pub type NotPlayed = tournament.NotPlayed
pub type Standing = tournament.Standing

pub const ticks_per_second = game.ticks_per_second
pub const standard_ticks = game.standard_ticks

// What happened.
pub type Frame = game.Frame
pub type Ruling = referee.Ruling
pub type Side = pitch.Side
pub type Shirt = pitch.Shirt
pub type Robot = robot.Robot
pub type Ball = ball.Ball
pub type BallPath = path.Path
pub type Vector = geometry.Vector

// What each player knew.
pub type Senses = senses.Senses
pub type Sighting = senses.Sighting
pub type Thought = machine.Thought
pub type Orders = robot.Orders

// Reports for coaches.
pub type MatchReport = match_report.MatchReport
pub type SeasonReport = season_report.SeasonReport
pub type ReportRow = counts.Row
pub type Counts = counts.Counts
pub type Kick = flight.Kick
pub type Outcome = flight.Outcome
pub type Pass = flight.Pass
pub type Goal = credit.Goal

// The table's measurements, for drawing a frame. They're in a Vector's units, of which `cm` make a
// centimeter, and the first three are distances from the center spot.
pub const cm = geometry.cm
pub const goal_line = pitch.goal_line
pub const side_board = pitch.side_board
pub const goal_post = pitch.goal_post
pub const ball_radius = pitch.ball_radius
pub const robot_radius = pitch.robot_radius
pub const team_size = pitch.team_size
