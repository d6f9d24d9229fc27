# Speed
bench/league.stet plays a league of 64 teams (4,032 matches), and replays one match for each. On
four cores with AVX-512 that takes 0.5 to 0.9 s and 16 MB, and with AVX2 about twice as long. With
180 teams it takes about 4 s and 37 MB. A `Match` by itself takes about 6 ms on one core. Time what
`stet build` makes, since a development build has no vector code, and can be several times slower on
a small league than `Match`.

## What makes a league faster or slower
- A league plays 32 matches at once in each vector (engine/lanes/). Each team's programs become one
  formula with no jumps, and the physics gives the same fixed-point numbers as a `Match` does.
- It keeps three snapshots of each match, about 550 bytes in all, so that a replay can be recorded
  on four cores.
- Leagues of under five teams, and any team whose loops are too tangled to unroll, play each match
  as a `Match`. The results are the same, and only the time differs.
- A team that names a substitute also plays each match as a `Match`, and its replays are recorded on
  one core. Among 64 teams, each one adds about 0.2 s. If they all name one, the league takes about
  6 s, and with 180 teams about 50 s.
- A team whose loops only just unroll is the slowest kind, and the times for it are only examples,
  not a ceiling. One that's made to be slow added about a second to a league. Leagues of 64 such
  teams have taken 26 s and 320 MB, 29 s, and 62 s with another program. Playing each fixture as a
  plain `Match` can be quicker: eight such teams took 3.3 s as a league, and 0.5 s that way.
- A league does no work for reports until one is asked for. A season's report plays every match
  again as a `Match`, on all cores. For those 64 teams it takes about 7 s (bench/season.stet), and
  about 700 bytes a match, however long they are.
- A match's report takes twice as long as a `Match`. It plays the match twice, so that its lists can
  be allocated beforehand at just the right size.

## On the web
Built as JavaScript, a league of five teams or more is very slow, since that's the size at which it
starts to use vector code. As a web page's script, in a development build, four teams of README.md's
Chasers took 1.4 s and five took 52 s, where their matches take 3 s one by one. In an ordinary
JavaScript build five took 35 to 40 s.

So build as WebAssembly, without `--dev`, where five take under a second. Use
`stet build FILE --lib wasm -o DIR`, or in a Stet page, name the module that plays the league in
`site.Config`'s `wasm` list (`stet doc BROWSER.wasm`).
