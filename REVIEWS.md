# Reviews

## 2027-01-08, of e78fa37
**No bug found.** The gaps that could hurt a user are below, for the owner to decide.

### What was tried
All of it was on the built program.
- 1,500 random houses with good clamps, a tariff and groups, against a separate model in Python. They had
  one to three phases, up to 40 circuits, generators, many ties and rates that cross midnight. Clamps, kWh,
  costs, order and shares all agreed, and every table added up.
- 20,000 random setups with bad or doubled clamps, noise, up to 85% faults, and heater-sized loads that
  switch every second. None panicked. The only wrong assignments were badly shifted clamps, in 49 of the
  setups. Gap 3 has the case where they get past sound main clamps.
- Names with newlines, escapes, wide letters or the text "Main total". Words that are empty, repeated,
  not UTF-8 or like options. The limits of `--for`, prices and times.
- Files that are empty, cut short, doubled, a folder or a pipe, and output to a full disk.
- A week with every socket in use and twelve rates at the highest price, which took 78 s.

### Gaps for the owner to decide
README.md, NOTES.md or a ticket allows each of these. The worst is first. Runs are for an hour, with a
2,000 W heater and a price of 0.30.

1. **A main clamp with a small shift makes the bill wrong, with no warning.** On one phase, give M1 a
   `lag_degrees` of 16, and a 1,000 W load one of 45. The main total is 0.686 kWh for 1.000, and the bill
   0.21 for 0.30. Setup has measured that shift. Should it get a "Check M1" line, as a reading of 94% does?
2. **Two badly shifted main clamps can swap phases unnoticed.** On three phases, give M1 on L1 a
   `lag_degrees` of 70, and M3 on L3 one of -60, with that load on L1. They're printed as L3 and L1, and the
   main total is 0.811 for 1.000, with no warning and exit code 0. With shifts of 60 and -60, the sound clamps
   on those phases' circuits are the ones that are refused.
3. **Sound main clamps don't always catch a wrong phase.** There's no check on a circuit if noise keeps its
   main clamp from fitting clearly there. This prints `C1  L3  backward  Pump`, though it's forward on L1:

       {"heater_watts": 2000, "noise_amps": 15, "seed": 28,
        "circuits": [{"name": "A", "phase": "L1"}, {"name": "B", "phase": "L2"},
         {"name": "C", "phase": "L3"}, {"name": "D", "phase": "L1"},
         {"name": "Pump", "phase": "L1", "loads": [{"watts": 1000, "lag_degrees": 30}]}],
        "clamps": [{"socket": "M1", "on": "L1"}, {"socket": "M2", "on": "L2"},
         {"socket": "M3", "on": "L3"}, {"socket": "C1", "on": "Pump", "lag_degrees": 60}]}

   It took 8 seeds in 1,000, and none at a `noise_amps` of 10. At the default noise it took 2 in 1,000, with an
   `overrun` of 0.7 and 2,000 W switching every second on A. The kWh were about right, since the wrong phase
   undoes the shift. A ticket asked for no check in this case, but README.md promised "its true phase or
   none" without that exception. Should such a clamp be refused, or warned of?
4. **A group adds up its circuits' rounding.** Take 18 circuits of 16 W, named "Lamp 0" to "Lamp 17", with
   `--group lamp`. The group has all of the kWh but costs 0.00, and the remainder has none and costs 0.09. The
   ticket asks for that, and it's at most half a cent for each circuit, so it only shows in short runs.
5. **Of two clamps with one reading, the socket decides.** With shifts of 16 and -16 on one circuit, gap 1's
   load reads 0.686 or 1.237 as they're swapped, with no warning. A line for gap 1 would cover this too.
6. **Missing cycles make the bill short, and only the energy table says so.** With an `overrun` of 0.5, a
   steady 1,000 W is billed 0.09 for 0.30. Should the bill repeat the warning?
7. **Noise prices a balanced house's circuits halfway between buying and exporting.** With 1,000 W used and
   1,000 W made for 24 hours, and an export price of 0.10, the load costs 4.77. The bill's total is right.
8. **A split-phase house gets no totals.** It's told why.
