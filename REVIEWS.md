# Reviews

The bugs below have all been fixed, and the owner has answered the questions. NOTES.md has the answers.

## 2027-01-08, at e31ccc8

One bug was found. It's in the air pressures, and none of SPEC.md's three rules was broken.

### What was tried
All of it went through the built server.
- About 280,000 random commands on 4,600 small molds with holes, lines and cues. The routes, islands, front, resin totals, refusals and automatic control's inlets were compared with a separate model, and agreed.
- The leak test at 419 and 420 seconds, and at 100 and 101 Pa a minute, from one leak and from two. Slow leaks during an infusion.
- CRLF, tabs, bad bytes, huge numbers, a missing `end`, a repeated `create`, and lines and layouts at their limits.
- Eight clients stepping one mold, a paced mold against a stepped one, a mold replaced during a step, and a shutdown with 252 of the largest molds paced.
- The largest mold with 4,096 cells of lines and a leak in every cell. It ran `step 86400` in 37 s.

### Bug: a slow leak lets in too little air while resin is wetting cloth elsewhere
This mold has two pieces of cloth. The strip along the bottom has no inlet, and resin never touches it. Its vent is closed, and it's punctured at 50 Pa a minute for ten minutes. In bash, with the server running as in README.md:

    exec 3<>/dev/tcp/127.0.0.1/9000
    { echo create m
      for y in {1..20}; do echo row {1..99}; done
      echo row $(yes 0 | head -n 99); echo row {1..99}
      printf '%s\n' 'inlet a 0 10 98 10' 'vent v 0 0 98 0' 'vent w 0 21' 'sensor s 1 21' end \
        'test m' 'step m 420' 'open m a' 'close m w' 'leak m 2 21 50' 'step m 600' 'sensors m'
    } >&3
    head -n 9 <&3 | tail -n 1

**The right answer** is `pressure=10500`: a full vacuum, and ten minutes at 50 Pa a minute. README.md gives a leak's rate in pascals a minute, and NOTES.md says that after a puncture the pressure rises "at the leaks' own rate". The program gives just that if `open m a` is left out, and what happens on another piece of cloth shouldn't matter.

**The program gave** `pressure=10197`, in `sensors` and in `islands`, while `leaks` still said `rate=50 state=leaking`. So an engineer who watches the gauge sees a bag that's much tighter than it is. It's worse for a slower leak, or a busier front:

| Change | Right | Given |
|-|-|-|
| A rate of 20 | 10,200 | 10,046 |
| `w` left open, so that the pump holds the strip at five minutes' leakage | 10,250 | 10,197 |
| 256 by 62 cells of 2 to 12 mm at random, fed along the middle, and punctured a minute in | 10,500 | 10,035 |

The leak test isn't affected, since no resin moves during it.

### For the owner to decide
Each of these was seen, and may be what you want. "The panel" is README.md's, with its cue.
1. **Handing over to automatic control can lose the part, with no warning.** On the panel, pass the test, then `open` mid, `step` 30 and `auto`. It closes `mid` for its cue, and keeps `root` closed because other cloth is wet. The resin sets with 1 cell of 24 wet. NOTES.md names this stall. Should `auto` be refused then, or keep an inlet open?
2. **A cue doesn't open an inlet whose own cloth is dry.** On a row of eight 2 mm cells fed at x=0, with a sensor at x=1 cueing an inlet at x=5, the sensor is wet at 456 and the inlet opens at 773. The ticket says that it opens once the sensor is wet. This is NOTES.md's first open question.
3. **`auto` moves no valve until a second passes.** On the panel, pass the test, `open` mid and send `auto`. The status has `mode=auto`, and `valves` has `mid` open with its sensor dry, until the next `step`. No resin gets through. If the resin has already set, it stays open for good.
4. **A layout must arrive within a minute in all.** One that's typed a line every 7 seconds is cut off at 60, with no reply and no mold. README.md speaks only of "a minute's silence". A last line with no newline also gets no reply, so a layout file that ends that way makes no mold.

## 2027-01-08, at 7806453

Three more bugs were found: two in the pressures, and one in pacing. None breaks SPEC.md's three rules. The code is the same as at the review above, so its bug and its questions still stand.

### What was tried
All of it went through the built server, and was aimed at what the review above left out.
- The pressures: cut-off regions against Boyle's law and against the same cloth on its own, sensors second by second as the front passes, pumped leaks of 1 to 20,000 Pa a minute, and islands of 8 to 762 cells being squeezed.
- 1,500 random molds with one-cell fittings, each also mirrored, transposed, and padded with its steps split in two. All four gave the same answers.
- Changing a pace partway through a second, and a small paced mold beside long steps.
- Clients that half-close, reset during a step, speak HTTP, or send 100,000 commands after an unknown one. Also 2,000 connections, a minute's silence, and fourteen steps at once that took nearly two minutes, each with half a layout queued behind it.
- Fittings named `end`, `row` and `create`, odd blank lines, and a checkerboard of 8,192 pieces of cloth.

The scripts are for bash, with the server running as in README.md.

### Bug 1: a cut-off region with no leak loses air, so its pressure and its dry area come out too small
This mold has two pieces of cloth that don't touch. The lower one is infused with its vent closed. It's run twice: with the upper piece's inlet closed, and then with it open.

    exec 3<>/dev/tcp/127.0.0.1/9000
    for m in close open; do
      { echo create $m
        for y in {1..50}; do echo row {1..99}; done
        echo row $(yes 0 | head -n 99)
        for y in {1..12}; do echo row $(yes 4 | head -n 40) $(yes 0 | head -n 59); done
        printf '%s\n' 'inlet a 0 25 98 25' 'vent v 0 0 98 0' 'inlet b 0 56' 'vent w 39 56' end \
          "test $m" "step $m 420" "close $m w" "open $m b" "$m $m a" "step $m 14400" "islands $m"
      } >&3
      for i in {1..8}; do read -r _ n _ <&3; done; head -n $n <&3 | tail -n 1
    done

**The right answer** is the same island both times. README.md says that "a region that's cut off keeps its air", and neither air nor resin can pass between the pieces.

**The program gave** `pressure=20054`, and then `pressure=18265`. It can also change how much of the part is left dry, and it doesn't need two pieces:

| Mold | Right | Given |
|-|-|-|
| The same lower piece with `gel 86400`, after six hours, below 256 by 50 cells of 2 to 12 mm at random | 106 dry cells at 42,542 Pa, as when the upper piece is idle | 84 at 35,534 |
| One piece of 256 by 64, `2 + x / 16` mm thick, fed along its top row with its vent closed, once it has set | Over 15,000 Pa, since 37% of the cloth by volume is wet. That allows for the air that the model leaves in wet cloth. | 12,960 |

Like the slow leak above, it shows while resin is wetting cloth. But there's no leak here, so check a fix against both.

### Bug 2: when resin reaches a sensor, it reads almost a full vacuum, however poor the vacuum is

    exec 3<>/dev/tcp/127.0.0.1/9000
    printf '%s\n' 'create dip' 'row 4 4 4 4 4 4 4 4 4 4 4 4' 'inlet a 0 0' 'vent v 11 0' \
      'sensor behind 8 0' 'sensor s 9 0' 'sensor ahead 10 0' end \
      'test dip' 'step dip 420' 'close dip v' 'open dip a' 'step dip 1450' 'sensors dip' >&3
    head -n 10 <&3 | tail -n 3

**The right answer** for `s` is between its neighbors' 54,875 and 50,032 Pa. It read 49,990 a second earlier, the only vent is closed, and resin that's pushing air back can't be at a lower pressure than that air.

**The program gave** `name=s x=9 y=0 cloth=wet pressure=10148 arrived=1870`. It stays below both neighbors for about half a minute, and `behind` falls to 48,052 in the next second. So the gauge shows a nearly perfect vacuum at the moment that an engineer is watching for.

It happens with the vent open too. On the same row, with a leak of 15,000 Pa a minute at the vent, a sensor at x=8 read 10,216 between 86,965 and 85,114, and was below both for 153 seconds.

### Bug 3: a large mold races on after it's slowed down
This waits for a mold at `pace` 3600 to start moving, slows it to 1, and reads its status at once and a second later.

    exec 3<>/dev/tcp/127.0.0.1/9000
    { echo create fast
      for y in {1..64}; do echo row $(yes 2 | head -n 256); done
      printf '%s\n' 'inlet a 0 0 0 63' 'vent v 255 0' 'gel 3000' end \
        'auto fast' 'step fast 420' 'pace fast 3600'
    } >&3
    head -n 4 <&3 >/dev/null
    until echo status fast >&3; read -r line <&3; [[ $line != *time=420\ * ]]; do :; done
    printf '%s\n' 'pace fast 1' 'status fast' >&3; sleep 1; echo status fast >&3
    head -n 3 <&3

**The right answer** is two times that are a second or two apart. The new pace was accepted, both replies say `pace=1`, and README.md gives a pace as simulated seconds each real second.

**The program gave** `time=692 pace=1 … phase=infusing`, and then `time=4021 pace=1 … phase=set`. The first time varies from run to run. So an operator who slows down to work a valve can lose most of an hour. It lasts for at most one real second, and `pace fast 0` does stop at once.
