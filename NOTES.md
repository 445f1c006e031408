# Notes

## Open questions
None.

## Rules that must always hold
1. A clamp is assigned a phase only when one fits clearly better than the others, and never if the main
   clamps put its circuit on another phase.
2. A clamp is never assigned if the heater showed it to shift the current too much. One that setup measured
   as over 3.5 degrees out is never used without my being told.
3. It makes no difference to my totals which way round a clamp went on, or into which socket, but for noise,
   which averages out as a run gets longer, and the small error by socket that README.md gives. The one other
   exception is two clamps on a wire with the same reading: which is used depends on their sockets, but
   never on their directions.
4. A clamp isn't misread because the chip gets to it later than to the voltage.
5. No clamp's energy is charged to two circuits, or to a circuit whose heater it didn't see.
6. A cycle with a lost sample is counted as missing, and adds nothing to any total. Every measured cycle is
   priced exactly once, whichever way round the clamps went on.
7. The figures add up exactly, as they're printed:
   - The circuits' kWh and the unassigned remainder add up to the main total, and so do the bill's kWh.
   - The circuits' costs, the remainder and the standing charge add up to the bill's total.
   - A group's kWh and cost are those of the circuits that its row stands for, added together. So two groups
     that share a circuit with a clamp assigned are refused.
8. No share is below 0% or above 100%.
9. I'm never shown totals if two assigned main clamps fitted one circuit's heater clearly, or if every cycle
   was missing.
10. A tariff changes nothing that's printed without one.
11. Only integer accumulators are kept between cycles, so a long run takes no more memory.

## Other rules
**Setup**
- The main clamps have their own three sockets. Their order and direction are worked out like the rest, so
  every phase needs at least one circuit listed, with or without a clamp.
- The angle between two phases is taken to the nearest tenth of a degree, so 175 counts as opposite.
  A split phase is only named once setup has ended, by its first pair of opposites. If setup gives up, the
  message says why it did.
- A clamp that shows under a quarter of the heater's power didn't respond.
- A clamp fits a circuit if its median round and most of its rounds do. A main clamp has to fit clearly on
  most of the circuits where it responds, and those fits have to agree.
- A clamp's shift and reading are the medians over a circuit's rounds, and for a main clamp, the medians of
  those over the circuits where it fits clearly. Of two middle shifts, the mean of their tangents is taken.
  A reading is rounded once, to a whole percent after the medians, and a half goes up.
- Of the clamps on one wire, the one that reads nearest to 100 is used, and then the lower reading.
- A clamp gets the first reason that applies: that it doesn't fit, then its shift, then the main clamps'
  phase, and last the same wire. So a clamp that's refused never takes a wire from another.
- Warnings go by socket, with a clamp's reading first. They're printed even if no totals follow.
- Setup gives up after 20 tries in a row at one measurement, if cycles are too scarce or too noisy to
  take it. Too noisy is over a third of the heater's power in a round, reckoned at the chip's highest
  voltage, or over 20 V in a sample whatever the heater.

**The totals**
- A sample that's beyond the chip's range (about 231 A or 289 V) counts as lost, and the output says that a
  signal was out of range. A lost sample on any channel makes the cycle missing for all of them.
- The time after `--for` is rounded to whole cycles.
- Each clamp's energy is rounded to a watt-hour before any sums, and a half goes to the even one.
  Rounding, a clamp's error or an unmetered generator can make the remainder negative, and it's
  printed that way.
- Each share is rounded by itself, so the shares needn't add up to 100%.
- A missing main clamp or a split phase is reported ahead of two main clamps that saw one heater.

**The bill**
- An amount in a tariff goes by its value, so `1e-5` and `0.300000` have at most five decimals.
- The meter's clock counts cycles, each as long as the chip says, to the nanosecond. The standing charge
  goes by `--for` itself, before that's rounded to whole cycles.
- A second has the measured cycles that begin in it, by that clock, and a last part of one counts as one.
  It isn't exported if the main clamps add up to exactly zero.
- It's each clamp's running total down the rows that's rounded to a watt-hour, and not each row.
- Half a cent goes to the even one. The remainder is what's left of the total, so it takes up the rounding.
- Circuits and groups are ranked, and their shares are taken, by their figures as printed. So two that
  round to the same cent are a tie, and keep the house file's order.

**Groups**
- Only a space separates the words of a name, so a tab doesn't. An empty `--group`, or one with a space in
  it, is a word that no circuit has. A word may begin with a dash.
- A word that's given to `--group` again, in either case, is the same group, and keeps its first spelling.
- In a tie, a group stands where the first circuit that it adds up is. A group has no row if none of its
  circuits has a clamp assigned.
- A word that no circuit has is refused before setup. Two groups that share a circuit are refused when
  setup ends, ahead of the clamp table and of any reason for having no totals.
