Failures
  none

Outcomes
  kitchen  committed
  hall     committed

One at a time
  1.  kitchen  takes B:15
  2.  hall     takes B:5 after kitchen

Final stock
  A  ivory  50 boxes  version 0  on s1
  B  ivory  0 boxes   version 2  on s2 s3
  C  ivory  20 boxes  version 0  on s4
  D  slate  15 boxes  version 0  on s5

Messages: 20 sent, 0 dropped, 0 repeated
