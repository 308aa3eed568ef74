# Reviews

## 2027-01-08, at e31ccc8

One bug was found. It's in the air pressures, and none of SPEC.md's three rules was broken.

### What was tried
All of it went through the built server.
- About 280,000 random commands on 4,600 small molds with holes, lines and cues. The routes, islands, front, resin totals, refusals and automatic control's inlets were compared with a separate model, and agreed.
- The leak test at 419 and 420 seconds, and at 100 and 101 Pa a minute, from one leak and from two. Slow leaks during an infusion.
- CRLF, tabs, bad bytes, huge numbers, a missing `end`, a repeated `create`, and lines and layouts at their limits.
- Eight clients stepping one mold, a paced mold against a stepped one, a mold replaced during a step, and a shutdown with 252 of the largest molds paced.
- The largest mold with 4,096 cells of lines and a leak in every cell. It ran `step 86400` in 37 s.

### Bug: a slow leak lets in too little air while resin is wetting cloth elsewhere
This mold has two pieces of cloth. The strip along the bottom has no inlet, and resin never touches it. Its vent is closed, and it's punctured at 50 Pa a minute for ten minutes. In bash, with the server running as in README.md:

    exec 3<>/dev/tcp/127.0.0.1/9000
    { echo create m
      for y in {1..20}; do echo row {1..99}; done
      echo row $(yes 0 | head -n 99); echo row {1..99}
      printf '%s\n' 'inlet a 0 10 98 10' 'vent v 0 0 98 0' 'vent w 0 21' 'sensor s 1 21' end \
        'test m' 'step m 420' 'open m a' 'close m w' 'leak m 2 21 50' 'step m 600' 'sensors m'
    } >&3
    head -n 9 <&3 | tail -n 1

**The right answer** is `pressure=10500`: a full vacuum, and ten minutes at 50 Pa a minute. README.md gives a leak's rate in pascals a minute, and NOTES.md says that after a puncture the pressure rises "at the leaks' own rate". The program gives just that if `open m a` is left out, and what happens on another piece of cloth shouldn't matter.

**The program gave** `pressure=10197`, in `sensors` and in `islands`, while `leaks` still said `rate=50 state=leaking`. So an engineer who watches the gauge sees a bag that's much tighter than it is. It's worse for a slower leak, or a busier front:

| Change | Right | Given |
|-|-|-|
| A rate of 20 | 10,200 | 10,046 |
| `w` left open, so that the pump holds the strip at five minutes' leakage | 10,250 | 10,197 |
| 256 by 62 cells of 2 to 12 mm at random, fed along the middle, and punctured a minute in | 10,500 | 10,035 |

The leak test isn't affected, since no resin moves during it.

### For the owner to decide
Each of these was seen, and may be what you want. "The panel" is README.md's, with its cue.
1. **Handing over to automatic control can lose the part, with no warning.** On the panel, pass the test, then `open` mid, `step` 30 and `auto`. It closes `mid` for its cue, and keeps `root` closed because other cloth is wet. The resin sets with 1 cell of 24 wet. NOTES.md names this stall. Should `auto` be refused then, or keep an inlet open?
2. **A cue doesn't open an inlet whose own cloth is dry.** On a row of eight 2 mm cells fed at x=0, with a sensor at x=1 cueing an inlet at x=5, the sensor is wet at 456 and the inlet opens at 773. The ticket says that it opens once the sensor is wet. This is NOTES.md's first open question.
3. **`auto` moves no valve until a second passes.** On the panel, pass the test, `open` mid and send `auto`. The status has `mode=auto`, and `valves` has `mid` open with its sensor dry, until the next `step`. No resin gets through. If the resin has already set, it stays open for good.
4. **A layout must arrive within a minute in all.** One that's typed a line every 7 seconds is cut off at 60, with no reply and no mold. README.md speaks only of "a minute's silence". A last line with no newline also gets no reply, so a layout file that ends that way makes no mold.
