# Blade Resin Infusion

A wind turbine blade is made by sucking liquid resin through dry glass cloth that's sealed under a plastic bag. This TCP server simulates that infusion, so that an engineer can try a plan before risking a blade. You give it a grid of cloth thicknesses, test the bag for leaks, and then work the valves or let it run automatically. If an inlet opens too late, the resin sets before it reaches the tip. If one opens too soon, resin surrounds a patch of cloth that then stays dry.

These words are used throughout:
- A **mold** is one grid of cloth, with its fittings and its own clock. A cell of the grid is **wet** once it's full of resin, and **dry** until then.
- An **inlet** lets resin in from the pot, and a **vent** lets the vacuum pump draw air out. Each has a valve and a hose, and may be one cell or a line of cells. An inlet that's a line is a **feed line**, and a vent that's one is a **vacuum line**.
- A **trap** is the tank at the end of a vent's hose, which catches resin before it gets to the pump.
- A **sensor** reads the pressure in one cell, and notes when resin arrives there.
- The **front** is the wet cells that touch dry cloth.
- A **region** is a connected patch of dry cloth. One that's cut off from every open vent is an **island**.

## Running an infusion

Build the server and start it:

    stet build
    tmp/main --listen 127.0.0.1:9000

There's no sign-in, so listen only where you trust every caller. Molds are kept in memory and shared by all connections, and they last until they're removed or the server stops.

Run each example below in another bash shell, from this folder. Each makes a mold of a new name, so to run one again, restart the server.

### Automatically

This creates the example blade, hands it to automatic control, and simulates an hour:

    exec 3<>/dev/tcp/127.0.0.1/9000
    cat examples/blade.txt >&3
    printf '%s\n' 'auto blade' 'step blade 3600' 'map blade' >&3
    head -n 11 <&3

```
ok width=30 height=7
ok
ok time=3600 pace=0 mode=auto phase=infusing test=passed loss=0 pressure=10034 wet=120 dry=38 islands=0
ok 7
___###############____________
###################.......____
###################.........__
###################...........
###################.........__
###################.._________
___##########_________________
```

In the map, `#` is wet cloth, `.` is dry cloth and `_` is outside the blade. This blade is all wet at 5,003 seconds.

### By hand

By hand, you start the leak test, give it its 420 seconds, and open the inlets. Opening all three at once spoils the blade, and leaves the islands that are marked `!`:

    exec 3<>/dev/tcp/127.0.0.1/9000
    sed 's/blade/rushed/' examples/blade.txt >&3
    printf '%s\n' 'test rushed' 'step rushed 420' 'open rushed '{root,mid,outer} 'step rushed 14400' 'map rushed' >&3
    head -n 15 <&3 | tail -n 7

```
___##!!#######!!!#____________
#####!!#######!!##########____
############################__
##############################
#####!######################__
#####!!#######!!#####_________
___##!!#####!_________________
```

### With lines

examples/lined.txt is the same cloth, with a feed line along its spar and a vacuum line along each edge. Resin then only has to cross the blade. Here it is three minutes after the leak test:

    exec 3<>/dev/tcp/127.0.0.1/9000
    cat examples/lined.txt >&3
    printf '%s\n' 'auto lined' 'step lined 600' 'map lined' >&3
    head -n 11 <&3 | tail -n 7

```
___....###########____________
##########################____
###########################.__
###########################...
###########################.__
#####################_________
___....######_________________
```

This one is all wet at 770 seconds.

### With a cue

Resin runs ahead in thin cloth and lags in thick, so an inlet can open too soon even after resin has reached it. A **cue** holds the inlet back until resin reaches a sensor in the slow spot. This runs a small panel until its resin has set, first without a cue and then with one:

    exec 3<>/dev/tcp/127.0.0.1/9000
    panel='row  2  2  2 2 2 2 2 2
           row  2  2  2 2 2 2 2 2
           row 10 10 10 2 2 2 2 2
           inlet root 0 0
           inlet mid 2 0
           vent tip 7 0
           sensor thick 2 2'
    printf '%s\n' 'create plain' "$panel" end 'auto plain' 'step plain 15000' 'map plain' >&3
    printf '%s\n' 'create cued' "$panel" 'cue mid thick' end 'auto cued' 'step cued 15000' 'map cued' >&3
    head -n 14 <&3 | grep '#'

```
########
########
##!#####
########
########
########
```

Without the cue, automatic control opens `mid` at 516 seconds, and an island is left in the thick corner. With it, `mid` opens at 1,004 seconds, and the panel is all wet at 1,376.

## The protocol

A request is a line of words, and every line needs its newline, even the last. The reply is `ok`, perhaps with `key=value` fields, or `err WORD message` (src/refusal.stet lists the words). A listing is `ok N` and then N lines. A field with no value yet, or any longer, is `-`. The server closes the connection after an unknown command, a request that's too long, or a minute's silence.

Time is in simulated seconds, resin in microliters, and pressure in absolute pascals: the atmosphere is 100,000 and a full vacuum is 10,000. A cell is half a meter square, and X and Y count from 0 at the top left.

### Making a mold

The lines between `create` and `end` are the mold's layout:

    create MOLD
    row 4 4 6 0           a row of thicknesses, 1 to 99 mm, or 0 outside the blade
    inlet NAME X Y ...    at least one; automatic control begins with the first
    vent NAME X Y ...     at least one
    sensor NAME X Y
    cue INLET SENSOR      automatic control keeps the inlet closed until resin reaches the sensor
    gel SECONDS           how long the resin takes to set: 14,400 by default, 86,400 at most
    end

An inlet or a vent takes one point or more, joined by straight legs. A leg takes one cell at each step along its longer direction: the nearest to the true line, and on a tie the one with the smaller coordinate. A cell that's passed again counts only the first time, and lines may cross or share cells.

Any inlet but the first may have one cue, whether it's one cell or a line, and several may share a sensor. A `cue` may come anywhere in the layout, even before the fittings that it names. It's `err bad_cue` if it doesn't name a later inlet and a sensor, `err duplicate` if the inlet already has one, and `err bad_line` without exactly two words after it.

A whole layout must arrive within a minute, or the server closes the connection and makes no mold. There's one reply, after `end` and its newline. If a fitting leaves the cloth, it's `err no_cloth`, ending with the `name` of the first that does, and the `x` and `y` of its first listed point that's off the cloth, or else of the first such cell on its path.

A mold has at most 16,384 cells, 256 on a side, and 64 each of inlets, vents and sensors. The cells of each inlet and vent may add up to 4,096. The server holds 256 molds. A new mold's inlets are closed, its vents are open, its pump is running and its clock stands still until you step it or give it a pace, so that a run can be repeated exactly.

### Operating it

| Request | What it does |
|-|-|
| `test MOLD` | Starts the leak test: 120 s of pumping, then 300 s with the pump shut off. It passes if all of the bag ends within 1,000 Pa of a full vacuum, and no piece of cloth is losing more than 100 Pa a minute. |
| `open MOLD VALVE`, `close MOLD VALVE` | Works an inlet or a vent. The resin is mixed, and starts to age, when the first inlet opens. |
| `auto MOLD`, `manual MOLD` | Gives the valves to automatic control, or takes them back as they are. |
| `leak MOLD X Y RATE`, `patch MOLD X Y` | Punctures the bag, at 1 to 20,000 Pa a minute, or mends it. The leaks on a piece of cloth add up. |
| `step MOLD SECONDS` | Simulates 1 to 86,400 seconds, and replies with the status. |
| `pace MOLD N` | Runs the clock by itself, at up to 3,600 simulated seconds each real second. 0 stops it. A lower pace holds from its reply on. |
| `list`, `remove MOLD` | Lists the molds' names, or removes one. |

No inlet opens until the leak test has passed. Before the infusion, any change to the leaks voids a test, and a new `test` sets a pass aside and starts from the beginning. A pass doesn't promise that the vacuum is still there, and it stands if the bag is punctured after an inlet has opened.

In manual mode, a valve moves only when a command names it. A cue then does nothing, and an operator may open any inlet too soon.

### Automatic control

Automatic control runs the leak test, and after a pass it starts the infusion. An operator can't work a valve while it's in charge. It sets the valves at the start of each simulated second, before any resin moves:
- It holds the first inlet open just when any of that inlet's cells is wet, or no cloth is wet at all.
- It holds a later inlet open just when all of that inlet's cells are wet, and its sensor too if it has a cue. So a cue can delay an inlet, but never opens one over dry cloth.
- It holds a vent open just while that vent's trap is empty.
- Once all of the cloth is wet, it closes every valve instead.

It acts only as time passes, so `auto` by itself moves no valve. Once the resin has set, the valves stay as they are.

`auto` gets `err would_stall` if some cloth is wet, some is dry, the resin hasn't set, and automatic control would hold no inlet open with the cloth as it is now. The operator keeps the valves, and may try again later.

### Polling it

| Request | The reply |
|-|-|
| `status MOLD` | `time`, `pace`, `mode`, `phase` (dry, infusing or set), `test` (untested, running, passed or failed) and its `loss` of vacuum, the highest air `pressure`, and counts of `wet` cells, `dry` cells and `islands` |
| `resin MOLD` | How much was `drawn`, and is in the `cloth`, `hoses` and `traps`; its `age`, and its `viscosity` in mPa·s |
| `front MOLD` | A listing of the wet cells that touch dry cloth: `x`, `y` |
| `islands MOLD` | A listing of the dry regions cut off from every open vent: `x` and `y` of one cell, `cells`, `pressure`, and the bounds `left`, `top`, `right`, `bottom` |
| `leaks MOLD` | A listing: `x`, `y`, `rate`, `state` (leaking, or plugged by resin) |
| `valves MOLD` | A listing: `name`, `x`, `y`, `cloth` (wet or dry), `kind`, `valve` (open or closed), and the resin in its `hose` and a vent's `trap`. A cued inlet's line ends with `cue`, its sensor's name. A line's position is its first point, and it's wet only when all of its cells are. |
| `route MOLD VALVE` | A listing of an inlet's or a vent's cells, in order: `x`, `y`, `cloth` |
| `sensors MOLD` | A listing: `name`, `x`, `y`, `cloth`, `pressure`, and the time that resin `arrived` |
| `map MOLD` | A listing of rows: `#` is wet, `.` dry, `!` cut off, and `_` outside the blade |

## The model

Resin flows between cells that share a side, by Darcy's law. It flows more slowly in thick cloth and as it ages. Air moves only through dry cloth, so an island keeps its air, and shrinks only until that air pushes back as hard as the resin. A very small one disappears. The constants are plausible, and aren't calibrated to a real resin or cloth. The largest mold runs about 2,000 simulated seconds in a real one.

A dry sensor reads its region's air. A wet one reads the highest of its resin's pressure, the air in any dry cell that shares a side with it, and, in the second that it's wetted, the air that the resin displaced.

Some dip remains behind the front, because the resin in a newly wet cell starts from a full vacuum and draws on its neighbors as it builds up. A wet sensor with no dry cell beside it shows that dip, which is deeper the poorer the vacuum is:
- One cell behind the front, it can read lower than the air ahead. On a strip of 4 mm cloth with that air at 50,000 Pa, it fell to 43,000 and was too low for 20 seconds. At 92,000 it fell to 66,000, for four and a half minutes.
- Where the last cell of a region is wetted, it can fall almost to a full vacuum in the next second, and then climbs back.

A line has one valve, and one hose that holds half a liter for each of its cells. Each second it serves its cells in order. A feed line draws at each as an inlet there would, and no resin reaches the cloth until its hose is full. A vacuum line pumps every dry region that has one of its cells. Its membrane passes no resin until all of them are wet, and from then on it drains each into one trap.

The model leaves out what happens inside a line:
- It loses no pressure along its length, so its far end works as well as its near end, however long it is.
- Its hose fills as a whole, with no front that runs along it.
- Open or closed, it carries nothing from one of its cells to another. A real hose is a channel that resin can race along.
- Its membrane never clogs or leaks early, and gives way along its whole length at once.

## What's proved

The brief's three rules are proved for any mold, whatever is done to it:

1. **No inlet opens before the vacuum leak test has passed,** and no resin is drawn until then.
2. **Automatic control opens a later inlet only after resin has reached it.** It opens one, or leaves one open, only if every cell under it is wet, and its sensor too if it has a cue.
3. **Resin drawn always equals the resin in the cloth, hoses and traps,** in whole microliters. None of them holds a negative amount, and no hose holds more than half a liter for each of its cells.

So is everything else in this section. The proofs are about the mold itself, and stop short of the server around it.

**The leak test.** A test passes only at the end of its 420 seconds, and then exactly when every region is at 11,000 Pa or less and leaks at most 100 Pa a minute. Before the infusion, a change to the leaks voids it, and a new test starts from the beginning. So when the infusion begins, no piece of cloth leaks more than 100 Pa a minute, however the vents were worked.

**Automatic control.** From a pass until the resin sets, it sets the valves just as the four points under "Automatic control" say. Once an infusion has begun, each second leaves an inlet open, until all of the cloth is wet or the resin sets. That doesn't promise that resin from that inlet can reach the dry cloth, or will in time. `auto` is refused exactly when that section says, and `manual` never is. An operator can't work a valve under automatic control, and in manual mode a valve moves only when a command names it.

**The resin.** It enters the cloth only at an open inlet's cells, once that inlet's hose is full. It goes only between cells that share a side, and leaves only at an open vent's cells. A closed valve's hose and trap don't change, and a vent's are empty while any cell under it is dry. Wet cloth stays wet. The resin is mixed only when an inlet first opens. It then ages with the clock until its gel time, and from then on none moves.

**The air.** A leak lets in air no faster than its rate, with the pump on or off. An island keeps its air, and its leaks add to it at their full rate, whatever resin does elsewhere. Each second until the resin sets, that air is spread evenly through the room that the resin leaves in the island's cells. So it loses only the share that stays in cells as they're wetted, and any that's over the atmosphere's pressure. Amounts of air are rounded to a pascal in a microliter.

**What callers poll.** The islands are exactly the regions with no cell under an open vent. The front is exactly the wet cells that touch dry cloth, and the counts of wet and dry cells are right. A sensor never reads lower than the air in a dry cell beside it.

**Refusals.** A refused `test`, `leak`, `patch`, `open`, `close` or `auto` leaves the mold as it was.

## What's only tested

- **The server.** It reads requests and layouts, works out which cells a line covers and which inlet and sensor a cue names, and finds the right mold. Each command does through the server what it does to a mold, in every phase. The commands that aren't listed under "Refusals" change nothing when they're refused, apart from a `step` that's cut short.
- **The replies.** Their text is right, and so are an island's bounds and a sensor's arrival time. The listings are compared with a plain model on random molds, with lines and without.
- **The speeds.** Resin moves and the pump draws air as fast as the model says, which sets the pressures and the times. The pump gets a tight bag low enough to pass its test.
- **The flow.** An open line serves each of its cells in order, a vacuum line drains its cells once they're all wet, and no resin strays outside the blade.
- **The sensors.** A sensor reads the displaced air in the second that it's wetted, and falls again with the pressure.
- **Starting a leak test.** Automatic control starts one when the bag needs it, and waits after a failed one.
- **Time and load.** The tests cover long steps, pacing, clients that act at once, a server that stalls and shutting down. They also run the longest line and the largest mold, even with a leak in every cell.

## What's neither

Indexes and arithmetic that the compiler couldn't prove safe are checked at run time, and the proofs say nothing of a change that fails such a check. It's meant to end that connection or stop that mold's clock, and leave the mold as it was before that change. No test makes one fail, and none runs the server out of memory or connections.
