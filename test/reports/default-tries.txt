Failures
  none

Outcomes
  bath    committed
  hall    rejected   short: A has only 4 boxes, on try 2
  porch   rejected   outdated: it read A at version 0, and found 1
  stairs  rejected   wrong shade: D is slate
  den     committed  on try 2

One at a time
  1.  bath  takes A:6
  2.  den   takes A:4 after bath

Final stock
  A  ivory  0 boxes   version 2  on s1
  D  slate  10 boxes  version 0  on s2

Messages: 28 sent, 0 dropped, 0 repeated
