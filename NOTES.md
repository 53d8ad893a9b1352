# Notes

## Open questions
- **Should two overlapping orders that read the same version of a lot both commit, if there are
  boxes for both?** SPEC.md rejects an order based on an outdated lot, so here they don't. Every
  commit makes a new version, the second order waits to learn the first one's fate, and it goes on
  only if the first is rejected. So the orders that "must come first" are, for a committed order,
  those that made the versions it read.
- **Should a rejected order be placed again on fresh versions?** Here it isn't. Rejection is final.
- **What if every replica of a lot fails?** The lot would be lost, so the simulator never does that.

## Rules that must always hold
1. An order takes its boxes from all of its lots or from none, and never twice.
2. No lot's count falls below zero.
3. An order that's based on an outdated lot, or whose lots don't all have its shade, is rejected.
4. Replaying the committed orders in the printed sequence gives exactly the final stock, on every
   replica.
5. Every order gets an answer, whatever is dropped or replaced, and no order is rejected without
   a true reason.
6. An order passes through just the servers that hold its lots, in one fixed order.
