Failures
  none

Outcomes
  bath  committed
  hall  committed  on try 2

One at a time
  1.  bath  takes B:4
  2.  hall  takes A:3 B:2 after bath

Final stock
  A  ivory  7 boxes  version 1  on s1
  B  ivory  4 boxes  version 2  on s2

Messages: 20 sent, 0 dropped, 0 repeated
