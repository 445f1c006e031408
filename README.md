# clampmeter
Sets up a household electricity meter whose clip-on sensors went on in no particular order. It
switches a known heater on each circuit, works out each clamp's circuit, phase and direction, and then
totals energy by circuit. Given a tariff, it also shows what each circuit costs. The meter chip and the
house are simulated.

    stet build -o tmp/clampmeter
    tmp/clampmeter houses/family.json --for 24h

That meters a simulated day, which takes about ten seconds. The default is an hour.

    Clamp  Phase  Direction  Measures
    M1     L3     forward    (main)
    M2     L1     backward   (main)
    M3     L2     forward    (main)
    C1     L3     backward   Water heater
    C2     L2     forward    Lights
    C3     -      -          (unassigned: L1 doesn't fit clearly better than L2)
    C5     L1     forward    Kitchen
    C11    L3     forward    Laundry
    C18    L2     backward   Heat pump
    Empty or no response: C4 C6 C7 C8 C9 C10 C12 C13 C14 C15 C16 C17

    Circuit                  kWh  Share
    Heat pump             21.585    60%
    Water heater           5.995    17%
    Lights                 2.038     6%
    Kitchen                1.839     5%
    Laundry                0.674     2%
    Garage                     -      -  (no clamp assigned, so it's in the remainder)
    Office                     -      -  (no clamp assigned, so it's in the remainder)
    Unassigned remainder   4.078    11%
    Main total            36.209   100%

    Cycles: 4,316,942 measured, 3,058 missing
    The energy used in missing cycles is in none of the totals.

A share is of the sum of the rows above zero, as they're printed, counting groups and the remainder. So is the
main total's, which is under 100% if solar panels made some of the energy. A negative figure has no share,
and nothing has one if that sum is zero.

It exits with 1 if the meter couldn't be set up or there are no totals, 2 for a bad command line or file, and
3 if output was lost.

If every cycle is missing, it prints the clamp table and no totals, and says so if a signal was out of range.
A run that's too short to have a cycle has totals of zero.

    clampmeter: no totals, as no cycle of 180,000 was measured: a signal was beyond the meter's range

A split-phase supply isn't supported, as a forward clamp on one leg reads like a backward one on the
other. It gets its clamp table, no totals and exit code 1. If two live phases are within 5 degrees of
opposite, the message names the first such pair, and doesn't blame a clamp.

## What each circuit costs
    tmp/clampmeter houses/family.json --for 24h --tariff houses/tariff.json

That prints the same, and then the bill. `--start HH:MM` is the time of day when the totals start, which
is 00:00 by default. It needs `--tariff`.

    Bill                kWh  Cost
    From 07:00       23.250  6.98
    From 23:30       12.959  0.91
    Exported          0.000  0.00
    Standing charge       -  0.60
    Total            36.209  8.49

    Circuit               Cost  Share
    Heat pump             4.92    58%
    Water heater          1.11    13%
    Lights                0.46     5%
    Kitchen               0.41     5%
    Laundry               0.05     1%
    Garage                   -      -
    Office                   -      -
    Unassigned remainder  0.94    11%
    Standing charge       0.60     7%
    Total                 8.49      -

    These costs leave out the missing cycles: 3,058 of 4,320,000.

| Field | Meaning |
|-|-|
| `rates` | 1 to 12, in any order. Each has a `price` for a kWh, and lasts `from` its time until the next rate's by the clock |
| `export_price` | For a kWh [0] |
| `standing_charge` | For a day, and charged in proportion to the whole `--for` time [0] |

Amounts are numbers from 0 to 1000, with at most five decimals. Times run from 00:00 to 23:59, always with
four digits, and no two rates may have the same one.

- **A second is exported** if the main clamps add up to less than zero over the measured cycles that begin in
  it, by the meter's clock. Otherwise it belongs to the rate in force. A last part of a second counts as one.
  Every clamp's energy in it takes that price, so a dishwasher that's run on spare sunshine costs only the
  export price.
- **Energy** is rounded to a watt-hour in each clamp's running total down the rows, so the rows add up to
  the main total.
- **Costs** are rounded once for each row and for each circuit, and half a cent goes to the even one. The
  remainder is what's left of the total, so it takes up that rounding too.
- **A share** is of the costs that are above zero, and a negative cost has none.

The bill has three limits:
- **Every day has the same rates,** so there are no weekend prices, seasons or clock changes.
- **Missing cycles make the bill short.** The clock and the standing charge run through them, but their
  energy is neither bought nor sold. If there are any, a line after the costs says how many.
- **Noise can count a nearly balanced house as both buying and exporting,** since each second is judged by
  itself. The kWh cancel out, but the costs don't unless the two prices are the same. On three phases, the
  noise in a second is about 10 W for each amp of `noise_amps`.

## Related circuits as one row
    tmp/clampmeter houses/charger.json --group Car --group lights

`--group WORD` adds up the circuits that have WORD as a whole word of their names, and may be given any
number of times. Words are separated by spaces, and A to Z match in either case, so `car` has "Car L1" and
"Second car", but not "Carport" or "Car-wash".

    Circuit                 kWh  Share
    Car (3 circuits)      3.450    64%
    Heat pump             1.800    33%
    lights (2 circuits)   0.100     2%
    Shed lights               -      -  (no clamp assigned, so it's in the remainder)
    Unassigned remainder  0.050     1%
    Main total            5.400   100%

With `--tariff`, the circuits' costs are grouped in the same way.

- **A group's kWh and cost** are the sums of what its circuits show without `--group`, and aren't rounded
  again. Order and shares go by the rows as they're printed. In a tie, a group stands where the first
  circuit that it adds up is in the house file.
- **A circuit with no clamp assigned** keeps its own row, and isn't counted. A group with only such circuits
  has no row.
- **A word that no circuit has** exits with 2 before any output. So do two groups that share a circuit with
  a clamp assigned, since the rows would no longer add up to the total:

      clampmeter: the groups "Car" and "L2" would both add up Car L2

## How it works
- **The chip** reads 3 voltages and 21 clamps one after another, 32 times a cycle (src/chip.stet). The
  driver drops any cycle that lost a sample, and counts it as missing (src/driver.stet).
- **The skew** between a voltage and a clamp is up to 11 degrees. Cubic interpolation undoes it, and
  each cycle is then added to one integer for each clamp (src/power.stet).
- **The heater** is switched on nine times on each circuit (src/setup.stet). A phase *fits clearly* if
  the clamp shows 75% to 125% of the heater's power against it, and at most three quarters as much
  against any other (src/fit.stet).
- **The noise** is measured from the same samples (src/noise.stet). Setup gives up if it could pass for
  the heater. That takes a heater under about 80 W for each amp of `noise_amps`, or under up to 220 W if
  most cycles are missing.
- **A clamp's reading** is the share of the heater's power that it typically saw, to the nearest percent.
  For a main clamp, it's the median over the circuits where it fits clearly, and so is its shift. Of the
  clamps on one wire, the one nearest to 100 is used, then the lower reading, and then the lower socket.
- **The remainder** is what the main clamps saw and no assigned clamp did (src/totals.stet).
- **The bill** comes from one integer for each clamp in each of its rows, and one more for the second that's
  under way (src/ledger.stet, src/bill.stet).
- **Groups** are added up last, from the figures that are ready to print (src/groups.stet).

## A badly shut clamp
A clamp that isn't quite shut shifts the current's angle. Setup measures that from the heater's reactive
power (src/accuracy.stet). On any supply, it refuses a clamp that's more than 16.5 degrees from the phase
and direction that fitted.

| Supply | Assigned its own phase, up to | Fits another phase, from |
|-|-|-|
| Three phases | 16 degrees either way | 44 degrees either way |
| Two phases, 120 degrees apart | 16 degrees either way | 44 degrees away from the other, and over 90 toward it |
| One phase | 16 degrees either way | - |
| Split phase | Never assigned | - |

Those are whole degrees, for equal voltages and a `gain` of 1. On three phases, the 16 becomes 7 if the
clamp's phase is 10% low and the others 10% high, since it then stops fitting clearly.

**The main clamps catch a wrong phase.** If exactly one assigned main clamp fitted a circuit's heater
clearly, that circuit's clamp is refused any other phase. If none or several did, there's no such check.

**If several did, there are no totals,** since one of them has been taken for a phase that it isn't on. The
clamp table is printed, and it exits with 1: `no totals, as M1 and M3 both saw the heater on Pump`. Nothing
else checks a main clamp's own phase.

### The limits that remain
**A smaller shift isn't corrected,** so an assigned clamp can still misread a motor. A load that lags by
45 degrees reads as 69% of its energy through a clamp that adds 16 more. For a circuit's clamp, the
difference shows in the remainder. For a main clamp, the main total itself is wrong. So an assigned clamp
that's over 3.5 degrees out, either way, gets a line after the clamp table:

    Check M1: it shifts the current, so it may misread a motor. See that it's fully shut.

**Nor is a low or high reading,** since the heater's label may be what's wrong. A clamp that reads up to a
quarter out is assigned. If its reading is under 95 or over 105, it gets a line too:

    Check M1: it saw 76% of the heater's power, so its energy may be out by as much.

These lines go by socket, with a clamp's reading first. They're printed even if no totals follow, and the
exit code doesn't change.

**Two clamps with the same reading can still differ,** by a fraction of a percent or in their shifts. One
that adds 16 degrees and one that takes off 16 both read 96, but show that motor as 69% and 124%. So if
they're on one wire, swapping their sockets changes the figure.

**Noise can tip a close call:** a shift near 3.5 or 16.5 degrees, a reading near the limit for a warning, or
which of two clamps is nearer to 100. Loud noise can also get a sound clamp warned of or refused, and the
message doesn't mention noise. With a 2,000 W heater, about one sound clamp in 100 is said to shift the current
at a `noise_amps` of 5, and one in seven at 10.

## The house file
See houses/family.json. The meter is only told the circuits' names and the heater's rating, and the
rest is for the simulator. Defaults are in brackets.

| Field | Meaning |
|-|-|
| `heater_watts` | What the heater draws |
| `circuits` | Each has a `name`, a `phase` from L1 to L3, and `loads` [none] |
| a load | `watts`, negative if it generates, `lag_degrees` [0] and any `name`. From `start_seconds` [0], it's on for `on_seconds` [1] and off for `off_seconds` [0], over and over |
| `clamps` | Each has a `socket`, and is `on` a phase (M1 to M3) or a circuit (C1 to C18). It may be `backward` [false], or badly shut, with a `gain` [1] and `lag_degrees` [0] |
| `supply` | One to three phases, each with `volts` [230] and `lag_degrees` [0]. [Three, 120 degrees apart] |
| `hertz` | From 40 to 80 [50] |
| `faults` | The chance in each cycle of an `overrun`, a `flipped_bit` or a `skipped_sample` [0] |
| `noise_amps`, `seed` | The converter's noise [0.02], and the seed for noise and faults [0] |

A load's `start_seconds` counts from when setup begins. The totals and `--start` count from when it ends,
which is about 3 seconds later for each circuit that's listed.

## What's proved
Each stage below is proved by itself, within these limits:
- **Joining the stages up is only tested.** That covers reading the files and options, handing each stage the
  right measurements and settings, such as the heater's rating and `--start`, and printing the answers.
- **A clamp's phase and direction are the ones that fitted.** That they're the true ones is only tested, and a
  large shift makes them wrong where the main clamps can't catch it.
- **The run doesn't panic.** That the sums stay within their ranges is checked at run time.

**Assigning clamps** (src/fit.stet, src/accuracy.stet, src/roles.stet). A *round* switches the heater on once,
and a *trial* is what one clamp saw in the nine rounds on one circuit. A trial is *clear* if its median and most
of its rounds fit one phase clearly, and *quiet* if the clamp didn't respond.
- In any round, a tie between two phases is never a clear fit.
- A trial is always clear if most rounds show 75% to 125% of the heater's power on one phase, the same way
  round, and at most 56% on the others.
- A trial is always quiet if most rounds show under 25% on every phase. It never is if most show 25% or more on
  one phase, the same way round.
- A circuit's clamp is assigned only if its trial is clear on that circuit, and quiet on every other.
- A main clamp is assigned only if its trials are clear on most circuits where it responds, and the clear ones
  agree.
- A clamp is never assigned if it's typically over 16.5 degrees out in one direction. If it's typically within
  that, it's never refused for its shift. *Typically* means in most rounds of most of its clear trials.
- An assigned clamp that's typically over 3.5 degrees out in one direction is marked as shifted, and one that's
  typically within that isn't. No metering starts until a clamp table has been printed with a warning for each
  clamp that's marked. The warning's wording is only tested.
- A clamp that typically shows at least some whole percent of the heater's power has a reading of at least
  that, and likewise for at most. If its trials split evenly, its reading and shift are only tested.
- A circuit's clamp is never assigned if just one assigned main clamp fitted that circuit, on another phase.
- A clamp that passes those checks is always assigned, unless another has its wire, and then that one is named.
  Any other reason that's given for refusing a clamp is only tested.
- Of the clamps that pass on one wire, the one that reads nearest to 100 is used, then the lower reading, and
  then the lower socket. So their directions never decide, and their sockets only do if the readings are equal.
- No circuit or main has two clamps, and no clamp has two wires.

**The totals,** in watt-hours (src/totals.stet, src/power.stet).
- A circuit's figure is its own clamp's energy, against that clamp's phase, turned the right way and rounded to
  the nearest. A circuit with no clamp has none.
- The main total adds up the main clamps' figures, made in the same way.
- Circuit totals and the remainder add up exactly to the main total.
- After setup, totals are refused for just three reasons, and always for those: a live phase has no main clamp,
  two assigned main clamps fitted one circuit clearly, or there were cycles and every one was missing. Finding
  the live phases is only tested, and so is which reason is given.
- A cycle is measured only if all 32 of its scans arrived in order, with none flagged by the chip. Every other
  cycle is counted as missing. Spotting a damaged packet is only tested.
- Each clamp's current is multiplied by its phase's voltage, interpolated to the moment when that clamp was
  read. The weights are a cubic's, to one part in 2,000. How close that comes to the true power is only tested.

**The bill,** in watt-hours and cents (src/ledger.stet, src/bill.stet).
- Each measured cycle goes in just one row, the same for every clamp and for every cycle that begins in that
  second, going by the chip's count of cycles. That's Exported if the main clamps add up to less than zero over
  those cycles, and otherwise the rate in force. That the seconds come in order is checked on every cycle.
- The totals come from all the measured cycles, whatever the tariff and the start.
- A row's energy is what it adds to the rounded running total, so the rows add up exactly to the main total.
- A row's or a circuit's cost is its whole watt-hours times their prices, rounded once to the nearest cent. The
  standing charge is rounded once too, and a half always goes to the even cent.
- The rows and the standing charge add up exactly to the total. So do the circuits, the remainder and the
  standing charge.
- A circuit with no negative energy in any row pays between the lowest price and the highest for its kWh, to
  half a cent. The export price counts as one of those prices.

**Groups,** in watt-hours or cents (src/groups.stet). Whether a name has a word is only tested, and so are the
rows' labels, ranking and shares.
- A group's figure is exactly the sum of the circuits that have its word and a clamp assigned, and its count is
  how many those are. Every other circuit has its own row, with its own figure.
- The rows add up to exactly what the circuits do, so nothing is lost or added up twice.
- Before they're ranked, the rows are in the house file's order, with each group at the first circuit that it
  adds up. With no groups, they're just the circuits and their figures.
- No table is printed in which two groups would add up the same circuit.
- A group is only refused before any output, and only for a word that no circuit has or a circuit that two
  groups share. That every word is checked, and that groups may share a circuit with no clamp assigned, is
  only tested.

**Shares** (src/report.stet). In both tables, no share is below 0% or above 100%. That each is the right one is
only tested.

**Turning a clamp round,** if that just negates its samples.
- Its power is exactly negated, and so is its response to the heater, real or reactive.
- The same clamps get the same wires, phases and readings, and are marked as shifted alike. Only its direction changes.
- Each second goes in the same row of the bill.
- No total changes by a watt-hour, so rounding favors neither direction.

The last three also hold for clamps that are moved to other sockets of their kind, if they read the same there
and no two are on one wire. In a real run, the noise doesn't turn with the clamp, and both it and the
interpolation's error depend on the socket. Either can tip a close call.

**Memory.** The compiler checks that the metering loop never allocates, in the driver, the accumulators or
the simulated chip.

## What's only tested
- Setup measures each circuit's rounds with the heater on that circuit, and finds every live phase.
- A good clamp's rounds do fit, in every socket, phase and direction, and with appliances switching or
  cycles missing. Simulated loads are sine waves that switch on whole seconds, which is kinder than a
  real house.
- Noise isn't taken for the heater or for a live phase, on any number of phases.
- The table of shifts above, at each whole degree from -90 to 89.
- Real and reactive power are right to 2 W in 23 kVA, in any socket and at any power factor. So the shift
  and the reading that are measured are the clamp's true ones.
- With sound main clamps, a circuit's clamp gets its true phase or none. That can fail in loud noise, or with
  most cycles missing, if no main clamp then fits that circuit clearly.
- The warnings are in order, and for just the assigned clamps that read under 95 or over 105, or are shifted.
- Opposite phases are found, at any voltage and through loud noise, and the first pair is named.
- Over a few seconds, the totals are what the loads drew, to the nearest watt-hour, whichever sockets and
  directions good clamps have. In a long run a small error adds up, which depends on the socket: 240 kWh can
  read up to 9 Wh low.
- Noise averages out, in every socket and either way round. With a `noise_amps` of 10, a clamp's figure
  typically strays by 5 Wh in a day, and by twice that in four.
- The time after `--for` is turned into the right number of cycles.
- No cycle that arrived whole is counted as missing, and none is counted twice.
- Each clamp is printed with the phase and direction that were found. Each figure is printed beside its
  own circuit's name, and the printed figures add up.
- The costs say how many cycles they leave out, if any.
- A tariff's amounts and times are read exactly, and a bad one is refused before any output.
- The bill's printed figures add up, and its circuits are in order of cost. Both tables' shares are right.
- A tariff changes nothing that's printed without one.
- A group is printed just as one circuit with its figures would be, and the rest of the output keeps its
  figures, but for the shares.

test/run.sh runs the built program with every socket in use, then with twelve rates, and then with a group.
test/memory.sh checks that its peak memory is no more for six hours than for a minute, to within 512 KB,
with and without a tariff. slow/week.sh runs both for a week.
test/noise.sh checks a day in loud noise: the bill, and a clamp's total either way round.
