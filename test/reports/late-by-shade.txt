Failures
  none

Outcomes
  yard  rejected   late: given up at 2000 ms
  hall  rejected   late: given up at 5000 ms
  den   committed

One at a time
  1.  den  takes A:8

Final stock
  A  ivory  2 boxes   version 1  on s1
  B  ivory  30 boxes  version 0  on s2

Messages: 14 sent, 0 dropped, 0 repeated
