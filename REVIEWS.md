# Reviews

## 2027-01-09, of commit 3de1802
**No bug was found.** Below, Chasers are three of README.md's chaser.

### What was tried
All but the shots at the post ran in built programs that import the package.
- **Leagues against `Match`,** with AVX-512 and without. 345,000 short matches had random programs,
  with loops, flags and extreme numbers. 65,000 full ones had players who crowd the ball, the rim
  and the posts. Some teams had substitutes. Over half were replayed, and none of those differed.
- **6,000 matches, frame by frame,** against separate geometry in floats. Sight of the ball, its
  bearing and distance, and the robots' spacing were right, and no ball went through a robot.
- **Edges.** Leagues of 0 to 301 teams and 0 to 61 ticks, in which none, one, all but one or all had
  substitutes. Matches of 500,000 ticks, the lowest seed, and six leagues from six tasks at once.
- **Text.** Programs with a byte order mark, odd spaces, keywords as names, numbers at their limits,
  256 instructions and a million lines. Team names that are empty, repeated, wide or hold controls.
- **Fairness.** In 9,900 matches of Chasers, the home team won 4,397 and the away team 4,400.
- README.md's example in a new project, the demo, and 4,000 programs made to be slow to unroll.

### For the owner to decide
1. **A stuck ball can last longer than NOTES.md says.** It promises a kickoff if the ball "stays
   within 20 cm of one place for 5 seconds". In a friendly of Chasers against Chasers with seed 49,
   the ball stays within 20 cm of its place in frame 2885 until frame 3142. That's nearly 13
   seconds, and there's no kickoff. With seed 638 it stays within 5 cm from frame 2867, and is ruled
   stuck only at 3034, after 8 seconds. Of seeds 0 to 999, 678 go over the 5 seconds somewhere. The
   referee measures from a mark of its own, which moves whenever the ball gets 20 cm from it. That's
   a fair rule too, so it isn't counted as a bug. Should the note change, or the referee, and so the
   scores?
2. **A shot can go in through the post** (README.md's limits). A ball sent straight ahead at full
   speed from x = 86 cm, y = 25 cm is a goal, though the whole post is in its way. From 85 or 87 cm
   it isn't. Of such shots from x = 40 to 100 cm, 3% went in. That can decide a match.
3. **Some misspelled orders still leave a robot standing, with no warning** (README.md's limits).
   `drv = 100` and `speed = 100` assemble. So does `dirve = dirve + 1`, since it reads itself.
4. **Another league's fixture can get the wrong report, with no warning** (README.md's limits). Play
   two teams of empty programs. Then play a league of 100 ticks whose first team is three of `kick =
   100`, also with the default seed. It accepts the first league's first fixture, as both ended 0-0,
   and reports 12 kicks for a match that had none.
5. **A league can be slower than README.md's slowest.** That's 26 s for 64 teams. With a 23-line
   program of `angle`, `length` and `cos`, in two loops inside an endless one, 64 teams took 62 s.
   Played as plain matches they took 26 s. It was the worst of 1,500 programs made to be slow.

## 2027-01-09, of commit 1f213c1
**No bug was found.** This looked where the review above didn't, and its five questions still stand.

### What was tried
The first two ran in a copy of the package, so that they could read its private parts. The rest ran
in programs that import it as it's committed.
- **300 leagues against a separate model in Python:** 4,278 matches and 3.3 million frames, with
  sample and random programs, and some substitutes. It checked each program's bytes, orders,
  variables and step limit, half time, the radio, the motors, and every sensor. It left out sight
  that's right on an edge, or of a ball inside a robot. It also worked out 88,000 kicks' outcomes
  and 5,600 goals' credit by README.md's words, and the rows, seasons, printed tables and standings.
  Nothing differed.
- **The vector code's `/`, `length`, `angle`, `cos` and `sin`,** on all 2^32 pairs of numbers, with
  AVX-512 and without. Each gave the plain answer.
- **30,000 matches of scrums and shots at the posts.** No ball crossed a goal line wide of a post.
  The eight that came nearest to going through a robot all went around it. A pinched ball's center
  got 3.1 cm inside one, about as README.md says.
- **Other builds.** Three leagues had the same scores, and the same samples of their replays, on 1,
  3 and 4 cores, inside a Python library, as Wasm and as JavaScript.
- **Size.** 500 teams at full length took 29 s and 172 MB. Leagues of 2,000 teams and 3 ticks, and
  of 5 teams and a million ticks, were played, and some of their matches replayed and reported on.
- **Bytes.** Of 3 million random strings, each was refused, or loaded and came back the same.
- **README.md's times.** The league of 64 took 0.75 s, as it says. Its season's report took 11 to
  13 s here, on all four cores, where it says about 7 s. That may just be the machine.

### For the owner to decide
1. **In JavaScript, a fifth team makes a league 30 times slower.** Build a caller with `stet build
   --js`, and give `Tournament.play` teams of Chasers. Four take 1.3 s, five take 40 s, and eight
   take 52 s. Playing each fixture as a `Match` takes 3 s for five and 11 s for eight, with the same
   scores. In Wasm, five take 0.8 s against 0.13 s. Neither SPEC.md nor README.md offers these
   builds, so it isn't counted as a bug. But a web page that plays a league could meet it, and
   README.md warns only of development builds.
2. **A program's bytes can be cut short with no warning,** if the cut falls between instructions.
   The chaser has 32 bytes, and its first 0, 6, 11, 16, 21 or 27 load too. With 21, three of it draw
   0-0 with Statues in a friendly with seed 7, where the whole program wins 10-8. That follows
   PROGRAMS.md, whose format has no length. It matters only if teams send in files of bytes.
