Failures
  none

Outcomes
  bath  committed
  hall  committed

One at a time
  1.  bath  takes B:25
  2.  hall  takes A:8

Final stock
  A  ivory  2 boxes  version 1  on s1
  B  ivory  5 boxes  version 1  on s2

Messages: 10 sent, 0 dropped, 0 repeated
