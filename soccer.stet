// A tabletop soccer arena for byte-programmed players. README.md describes the game.

pub module
