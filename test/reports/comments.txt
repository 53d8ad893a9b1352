Failures
  none

Outcomes
  hall  committed

One at a time
  1.  hall  takes A:3 B:2

Final stock
  A  ivory  7 boxes  version 1  on s1 s‌2
  B  ivory  3 boxes  version 1  on s1

Messages: 10 sent, 0 dropped, 0 repeated
