# clampmeter
clampmeter tells a family which circuits account for its power bill. Their meter has clip-on current sensors,
called clamps, which went on in no particular order. The program switches a known heater on each circuit to
find each clamp's circuit, phase and direction. It then totals energy by circuit, and prices it if you give it
a tariff. The meter chip and the house are simulated, so you describe the house in a file.

## Metering a house
Build the program, and meter a small house for a simulated hour:

    stet build -o tmp/clampmeter
    tmp/clampmeter houses/cottage.json

It prints what it found for each clamp, and then the totals:

    Clamp  Phase  Direction  Measures
    M1     L1     forward    (main)
    C1     L1     forward    Lights
    C2     L1     backward   Oven
    Empty or no response: M2 M3 C3 C4 C5 C6 C7 C8 C9 C10 C11 C12 C13 C14 C15 C16 C17 C18

    Circuit                 kWh  Share
    Oven                  0.500    50%
    Lights                0.200    20%
    Office                    -      -  (no clamp assigned, so it's in the remainder)
    Unassigned remainder  0.300    30%
    Main total            1.000   100%

    Cycles: 180,000 measured, 0 missing

Add `--for 24h` to meter a day, which takes about ten seconds.

The remainder is the energy that the main clamps saw and no circuit's clamp did. A share is of the sum of the
rows above zero, as they're printed, so the main total's is under 100% if solar panels made some of the energy.
A negative figure has no share, and nothing has one if that sum is zero. A cycle of the supply that lost a
sample is counted as missing, and a run that's too short to have a cycle has totals of zero.

## The house file
This is houses/cottage.json. There's a larger one, with three phases and a badly shut clamp, in
houses/family.json.

    {
      "heater_watts": 2000,
      "supply": [{"volts": 230}],
      "circuits": [
        {"name": "Oven", "phase": "L1", "loads": [{"watts": 2000, "on_seconds": 900, "off_seconds": 2700}]},
        {"name": "Lights", "phase": "L1", "loads": [{"watts": 200}]},
        {"name": "Office", "phase": "L1", "loads": [{"watts": 300}]}
      ],
      "clamps": [
        {"socket": "M1", "on": "L1"},
        {"socket": "C1", "on": "Lights"},
        {"socket": "C2", "on": "Oven", "backward": true}
      ]
    }

The meter is only told the circuits' names and the heater's rating, and the rest is for the simulator. Defaults
are in brackets.

| Field | Meaning |
|-|-|
| `heater_watts` | What the heater draws |
| `circuits` | Each has a `name`, a `phase` from L1 to L3, and `loads` [none] |
| a load | `watts`, negative if it generates, `lag_degrees` [0] and any `name`. From `start_seconds` [0], it's on for `on_seconds` [1] and off for `off_seconds` [0], over and over |
| `clamps` | Each has a `socket`, and is `on` a phase (M1 to M3) or a circuit (C1 to C18). It may be `backward` [false], or badly shut, with a `gain` [1] and `lag_degrees` [0] |
| `supply` | One to three phases, each with `volts` [230] and `lag_degrees` [0]. [Three, 120 degrees apart] |
| `hertz` | From 40 to 80 [50] |
| `faults` | The chance in each cycle of an `overrun`, a `flipped_bit` or a `skipped_sample` [0] |
| `noise_amps`, `seed` | The converter's noise [0.02], and the seed for noise and faults [0] |

## What each circuit costs
A tariff is a file like houses/tariff.json:

    {
      "rates": [{"from": "07:00", "price": 0.3}, {"from": "23:30", "price": 0.07}],
      "export_price": 0.1,
      "standing_charge": 0.6
    }

It has 1 to 12 `rates`, in any order. Each gives the price of a kWh from its time until the next rate's. Times
run from 00:00 to 23:59, with four digits, and no two may be the same. The `export_price` is for a kWh, and the
`standing_charge` is for a day, in proportion to `--for`. Both default to 0. Amounts run from 0 to 1000, with
at most five decimals.

    tmp/clampmeter houses/cottage.json --tariff houses/tariff.json --start 23:00

`--start` needs `--tariff`, and is the time of day when the totals start, which is 00:00 by default. The output
is the same as before, and then goes on:

    Bill               kWh  Cost
    From 07:00       0.745  0.22
    From 23:30       0.255  0.02
    Exported         0.000  0.00
    Standing charge      -  0.02
    Total            1.000  0.26

    Circuit               Cost  Share
    Oven                  0.15    58%
    Lights                0.04    15%
    Office                   -      -
    Unassigned remainder  0.05    19%
    Standing charge       0.02     8%
    Total                 0.26      -

A second counts as exported if the main clamps add up to less than zero over it, and otherwise belongs to the
rate in force. Every circuit's energy in that second takes its price, so a dishwasher that runs on spare
sunshine costs only the export price.

## Related circuits as one row
`--group WORD` adds up the circuits that have WORD as a whole word of their names, in both the energy and the
costs. You may give it any number of times. A to Z match in either case, so `car` has "Car L1" and
"Second car", but not "Carport" or "Car-wash".

    tmp/clampmeter houses/charger.json --group Car --group lights

The totals then look like this:

    Circuit                 kWh  Share
    Car (3 circuits)      3.450    64%
    Heat pump             1.800    33%
    lights (2 circuits)   0.100     2%
    Shed lights               -      -  (no clamp assigned, so it's in the remainder)
    Unassigned remainder  0.050     1%
    Main total            5.400   100%

A circuit with no clamp assigned keeps its own row, and isn't counted. A word that no circuit has is refused,
and so are two groups that share a circuit with a clamp assigned.

## Warnings and errors
A clamp that isn't quite shut reads low, and shifts the current's angle. Its *reading* is the percent of the
heater's power that it saw. Setup refuses a clamp whose reading is more than a quarter out, or whose shift is
over 16.5 degrees, and the clamp table says why. It uses a clamp that's less far out, but warns you if the
reading is under 95 or over 105, or the shift is over 3.5 degrees:

    Check M1: it saw 76% of the heater's power, so its energy may be out by as much.
    Check M1: it shifts the current, so it may misread a motor. See that it's fully shut.

The program prints the clamp table and no totals if a live phase has no main clamp assigned, if two main clamps
saw the heater on one circuit, or if every cycle was missing.

It exits with 1 if the meter couldn't be set up or there are no totals, 2 for a bad command line, file or
group, and 3 if output was lost. A warning doesn't change the exit code.

## Limits
**The supply and the simulation**
- A split-phase supply isn't supported, since a forward clamp on one leg reads like a backward one on the
  other. It gets no totals, and is told why if two live phases are within 5 degrees of opposite.
- If you list several phases in `supply`, give them their `lag_degrees`. Otherwise they're all in step, and the
  message wrongly blames a main clamp.
- A load's `start_seconds` counts from when setup begins, but the totals and `--start` count from when it ends.
  That's about 3 seconds later for each circuit, so listing more circuits can change another's kWh.
- Simulated loads are sine waves that switch on whole seconds, which is kinder than a real house.

**Badly shut clamps**
- Neither a reading nor a shift is corrected. A motor that lags by 45 degrees shows as 69% of its energy through
  a clamp that adds 16 more. For a circuit's clamp the difference goes in the remainder, but for a main clamp
  the main total is wrong.
- Of two clamps on one wire with the same reading, the one in the lower socket is used. They can still differ:
  shifts of 16 and -16 degrees both read 96, but show that motor as 69% and 124%.
- A very large shift can fit another phase, as the table shows. The main clamps catch that in a circuit's clamp,
  but only if just one of them fitted that circuit clearly, which loud noise or many missing cycles can prevent.
- Two main clamps with very large shifts can swap phases unnoticed. The main total is then wrong, and sound
  clamps on those phases may be refused.

| Supply | Assigned its own phase, up to | Fits another phase, from |
|-|-|-|
| Three phases | 16 degrees either way | 44 degrees either way |
| Two phases, 120 degrees apart | 16 degrees either way | 44 degrees away from the other, and over 90 toward it |
| One phase | 16 degrees either way | - |
| Split phase | Never assigned | - |

The table is for equal voltages and a `gain` of 1. On three phases, the 16 becomes 7 if the clamp's phase is
10% low and the others are 10% high.

**Noise and small errors**
- Setup gives up if noise could pass for the heater. That takes a heater under about 80 W for each amp of
  `noise_amps`, or under up to 220 W if most cycles are missing. Above a `noise_amps` of about 16 no heater is
  enough, though the message suggests a stronger one.
- Noise can tip a close call, and loud noise can get a sound clamp warned of or refused, with no mention of
  noise. With a 2,000 W heater, about one sound clamp in 100 is said to shift the current at a `noise_amps` of 5,
  and one in seven at 10. With a 500 W heater at 5, houses/charger.json gets no totals about half of the time.
- Noise averages out in the totals. At a `noise_amps` of 10, a clamp's figure typically strays by 5 Wh in a day,
  and by twice that in four.
- A small error that depends on the socket doesn't average out, so 240 kWh can read up to 9 Wh low.

**The bill**
- Every day has the same rates, so there are no weekend prices, seasons or clock changes.
- Missing cycles make the totals and the bill short, and the output says how many there were. The clock and the
  standing charge run through them.
- If a house's net power is near zero, noise counts some seconds as bought and others as exported. The kWh
  cancel out, but the costs don't, and each circuit is priced somewhere between the two prices. On three phases,
  the noise in a second is about 10 W for each amp of `noise_amps`.
- A group adds up its circuits' rounded costs, so it can be out by half a cent for each circuit. The difference
  goes in the remainder, and only shows in short runs.

## What's proved
The compiler proves these rules for every input, one stage at a time. They're about what setup measured, and
about runs that don't panic. `stet prove --list-claims` gives their exact terms.

- **Assigning clamps.** A clamp is assigned only if one phase fitted it clearly, and a circuit's clamp only if
  it responded on that circuit alone. A circuit's clamp is refused if the one main clamp that fitted its circuit
  is on another phase. A clamp that passes all of setup's checks is assigned, unless one that's preferred has
  its wire. No wire has two clamps, and no clamp has two wires.
- **Shifts.** A clamp that's typically over 16.5 degrees out is refused, and one that's typically within that is
  never refused for its shift. Metering doesn't start until a warning has been printed for each clamp in use
  that's typically over 3.5 degrees out. *Typically* means in one direction, in most of the heater's rounds on
  most of the circuits that the clamp fitted.
- **Cycles.** A cycle is measured only if all its samples arrived in order, with none flagged by the chip, and
  every other is counted as missing. Each current is multiplied by its phase's voltage, interpolated to the
  moment when the current was read.
- **The totals.** Each circuit's figure is its own clamp's energy, and the circuits and the remainder add up
  exactly to the main total. Once the clamps are set up, totals are refused for just the three reasons under
  "Warnings and errors", and always for those.
- **The bill.** Each measured cycle is priced once, in the row that its second belongs in. A row's or a
  circuit's cost is rounded once, to the nearest cent. Both tables add up exactly to the bill's total, and its
  kWh to the main total.
- **Groups and shares.** A group's figure is exactly the sum of its circuits', and nothing is lost or added up
  twice. No share is below 0% or above 100%.
- **Turning a clamp round.** If that just negates its samples, the same clamps get the same wires, each second
  goes in the same row of the bill, and no total changes.
- **Memory.** The metering loop never allocates.

Two things are checked as the program runs instead: that the sums stay within their ranges, and that the cycles
come in order.

## What's only tested
- **The stages are joined up rightly.** That covers reading the files and options, turning `--for` into cycles,
  and handing each stage the right measurements and settings.
- **Setup finds the truth.** A sound clamp gets its true circuit, phase and direction, in any socket, and with
  appliances switching or cycles missing. Live phases and split phases are found, noise isn't taken for the
  heater, and the table of shifts holds at each whole degree.
- **The measurements are accurate.** Power is right to 2 W in 23 kVA, in any socket and at any power factor, and
  noise averages out. Damaged packets are spotted, and no whole cycle is dropped or counted twice.
- **The output is right.** That covers the wording of every message, the printing of reading warnings, the
  reason that's given for a refusal, which names have a group's word, and each table's labels, order, figures
  and shares. A tariff changes nothing that's printed without one.

Most modules in src/ have their tests beside them, and src/end_to_end/ runs the whole command. The scripts in
test/ run the built program with every socket in use, measure its memory, and meter a day in loud noise.
slow/week.sh does the first two for a week. Before a change lands, these have to pass:

    stet prove --thorough
    stet test --thorough --scripts

## How it works
src/main.stet reads the files and words the failures, and src/session.stet has the steps of a run. NOTES.md has
the rules that must always hold, and the finer ones that this page leaves out.

- The chip reads 3 voltages and 21 clamps one after another, 32 times a cycle (src/chip.stet), and the driver
  drops any cycle that lost a sample (src/driver.stet).
- That leaves a skew of up to 11 degrees between a voltage and a clamp, which cubic interpolation undoes
  (src/power.stet).
- Setup switches the heater on for nine rounds on each circuit (src/setup.stet). A phase *fits clearly* if the
  clamp shows 75% to 125% of the heater's power against it, and at most three quarters as much against any other
  (src/fit.stet). The heater's reactive power gives the shift (src/accuracy.stet), and src/roles.stet then
  assigns the clamps.
- Metering keeps one integer for each clamp in each row of the bill, and one more for the second that's under
  way (src/ledger.stet). The totals and costs come from those (src/totals.stet, src/bill.stet).
- Groups are added up last, from the figures that are ready to print (src/groups.stet, src/report.stet).
