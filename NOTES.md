# Notes

## Open questions
- **Which clamps are the mains?** The spec has a main total, but doesn't say where it comes from. If
  a phase has one circuit, the heater can't tell its main clamp from that circuit's. So the meter has
  three sockets that take only main clamps. Their order and direction are worked out like the rest.
- **Should a split-phase supply work?** Its two legs are exact opposites, so a forward clamp on one
  reads like a backward clamp on the other. Neither fits clearly better, so none is assigned.

## Rules that must always hold
1. A clamp is assigned a phase only when one fits clearly better than the others.
2. It makes no difference to my totals which way round a clamp went on, or into which socket.
3. Circuit totals and the unassigned remainder add up exactly to the main total, as printed.
4. No clamp's energy is charged to two circuits, or to a circuit whose heater it didn't see.
5. A cycle with a lost sample is counted as missing, and adds nothing to any total.
6. A clamp isn't misread because the chip gets to it later than to the voltage.
7. Only integer accumulators are kept between cycles, so a long run takes no more memory.
