Failures
  none

Outcomes
  hall  committed
  yard  rejected   late: given up at 2001 ms

One at a time
  1.  hall  takes A:3

Final stock
  A  ivory  7 boxes   version 1  on s1 s2
  B  ivory  10 boxes  version 0  on s3

Messages: 16 sent, 0 dropped, 0 repeated
