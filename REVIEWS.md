# Reviews

## 2027-01-08, of e78fa37
**No bug found.** The gaps that could hurt a user are below, for the owner to decide.

### What was tried
All of it was on the built program.
- 1,500 random houses with good clamps, a tariff and groups, against a separate model in Python. They had
  one to three phases, up to 40 circuits, generators, many ties and rates that cross midnight. Clamps, kWh,
  costs, order and shares all agreed, and every table added up.
- 20,000 random setups with bad or doubled clamps, noise, up to 85% faults, and heater-sized loads that
  switch every second. None panicked. The only wrong assignments were badly shifted clamps, in 49 of the
  setups. Gap 3 has the case where they get past sound main clamps.
- Names with newlines, escapes, wide letters or the text "Main total". Words that are empty, repeated,
  not UTF-8 or like options. The limits of `--for`, prices and times.
- Files that are empty, cut short, doubled, a folder or a pipe, and output to a full disk.
- A week with every socket in use and twelve rates at the highest price, which took 78 s.

### Gaps for the owner to decide
README.md, NOTES.md or a ticket allows each of these. The worst is first. Runs are for an hour, with a
2,000 W heater and a price of 0.30.

1. **A main clamp with a small shift makes the bill wrong, with no warning.** On one phase, give M1 a
   `lag_degrees` of 16, and a 1,000 W load one of 45. The main total is 0.686 kWh for 1.000, and the bill
   0.21 for 0.30. Setup has measured that shift. Should it get a "Check M1" line, as a reading of 94% does?
2. **Two badly shifted main clamps can swap phases unnoticed.** On three phases, give M1 on L1 a
   `lag_degrees` of 70, and M3 on L3 one of -60, with that load on L1. They're printed as L3 and L1, and the
   main total is 0.811 for 1.000, with no warning and exit code 0. With shifts of 60 and -60, the sound clamps
   on those phases' circuits are the ones that are refused.
3. **Sound main clamps don't always catch a wrong phase.** There's no check on a circuit if noise keeps its
   main clamp from fitting clearly there. This prints `C1  L3  backward  Pump`, though it's forward on L1:

       {"heater_watts": 2000, "noise_amps": 15, "seed": 28,
        "circuits": [{"name": "A", "phase": "L1"}, {"name": "B", "phase": "L2"},
         {"name": "C", "phase": "L3"}, {"name": "D", "phase": "L1"},
         {"name": "Pump", "phase": "L1", "loads": [{"watts": 1000, "lag_degrees": 30}]}],
        "clamps": [{"socket": "M1", "on": "L1"}, {"socket": "M2", "on": "L2"},
         {"socket": "M3", "on": "L3"}, {"socket": "C1", "on": "Pump", "lag_degrees": 60}]}

   It took 8 seeds in 1,000, and none at a `noise_amps` of 10. At the default noise it took 2 in 1,000, with an
   `overrun` of 0.7 and 2,000 W switching every second on A. The kWh were about right, since the wrong phase
   undoes the shift. A ticket asked for no check in this case, but README.md promised "its true phase or
   none" without that exception. Should such a clamp be refused, or warned of?
4. **A group adds up its circuits' rounding.** Take 18 circuits of 16 W, named "Lamp 0" to "Lamp 17", with
   `--group lamp`. The group has all of the kWh but costs 0.00, and the remainder has none and costs 0.09. The
   ticket asks for that, and it's at most half a cent for each circuit, so it only shows in short runs.
5. **Of two clamps with one reading, the socket decides.** With shifts of 16 and -16 on one circuit, gap 1's
   load reads 0.686 or 1.237 as they're swapped, with no warning. A line for gap 1 would cover this too.
6. **Missing cycles make the bill short, and only the energy table says so.** With an `overrun` of 0.5, a
   steady 1,000 W is billed 0.09 for 0.30. Should the bill repeat the warning?
7. **Noise prices a balanced house's circuits halfway between buying and exporting.** With 1,000 W used and
   1,000 W made for 24 hours, and an export price of 0.10, the load costs 4.77. The bill's total is right.
8. **A split-phase house gets no totals.** It's told why.

## 2027-01-08, a second review, of 4ab418b
**No bug found.** This one looked where the first didn't, and adds six gaps for the owner to decide.

### What was tried
All of it was on the built program.
- 94,000 setups with only sound clamps, to see whether any is wrongly refused or assigned. They had appliances
  and generators switching every few seconds at 40 to 80 Hz, uneven voltages and angles, heaters down to 1 W,
  and noise just under the level at which setup gives up. None panicked, and no clamp or empty socket got a
  wrong wire, phase or direction. Gap 14 has the refusals.
- The same load in other sockets and directions for one to three days, and a 31-day bill, which took 165 s.
- A day of minute-by-minute loads on 18 circuits (23 s), and setting up 5,000 circuits (7 s).
- 30 ways to write `--for`, and repeated options, of which the last counts.
- Repeated JSON keys, huge exponents, deep nesting, a byte order mark, other encodings, and a circuit named "L1".
- The house and tariff swapped, links, the program piped into itself, and a closed standard output.
- README.md's three example runs, which print what it shows.

### Gaps for the owner to decide
The numbers go on from the first review's, and the worst is first. Unless it says otherwise, each has sound
clamps, a 2,000 W heater, seed 0, a price of 0.30 and no export price. The default `noise_amps` is 0.02.

9. **Noise raises the bill's total, even in a house with no generator.** On three phases, with 100 W on L1 for
   24 hours, the bill should be 0.72. With a `noise_amps` of 2 it's 0.86, and with 5 it's 1.38, with 2.236 kWh
   shown as exported. There's no warning, and the main total is right to 1%. The ticket asks for each cycle to
   be judged by itself, but README.md warns only of "a balanced house". Should the bill say when the noise that
   setup measured is near the house's power?
10. **A clamp's direction and socket do change a long run's totals, though rule 2 in NOTES.md says that they
    never do.** On one phase, with a `noise_amps` of 10, a steady 10 W on C1 reads 0.191 kWh forward and 0.289
    backward in 24 hours, for a true 0.240. It doesn't average out: 72 hours give 0.584 and 0.856, for 0.720.
    At the default noise those agree, but a day of 10 kW reads 239.994 in C1, 239.991 in C7 and 240.000 in C18.
    README.md allows that errors add up and depend on the socket, but gives only the figure of 6 Wh. Should
    rule 2 have that exception?
11. **Solar panels make the energy table's shares meaningless.** With 2,000 W used and 1,990 W made for an hour,
    the two circuits' shares are 20000% and -19900%. The cost table avoids that, by sharing out only what's
    above zero. Should the energy table do the same?
12. **Listing more circuits changes another circuit's kWh.** A load's `start_seconds` counts from when setup
    begins, which README.md doesn't say, while `--start` is when it ends, about 3 s a circuit later. Take
    3,000 W with `on_seconds` 60 and `off_seconds` 86340, which is 0.050 kWh. An hour's run shows 0.047, or
    0.007 once 17 idle circuits are listed too. Should the loads' clock start with the totals?
13. **A run that measured nothing still prints a bill, and exits with 0.** On one phase, start 60 kW at second 3,
    which is beyond the meter's range. All 180,000 cycles are missing, and the bill's total is 0.00. As in gap 6,
    only the lines under the energy table say why. Should that exit with 1?
14. **Sound clamps are blamed for noise or for the supply.**
    - In houses/charger.json with a `noise_amps` of 10, 747 seeds in 1,000 got a "Check" line for a clamp whose
      true reading is 100. With a `noise_amps` of 5 and a 500 W heater, 546 got no totals and were told to check
      a main clamp. Neither message mentions noise, though setup has measured it.
    - A `supply` of three `{"volts": 120}` puts all three phases in step, since `lag_degrees` is then 0 for each.
      That also ends in "Check that clamp", where opposite phases get a message of their own.
    - With a `noise_amps` of 17, it says "A stronger heater may help", though no heater can.
