Failures
  none

Outcomes
  hall  rejected  late: given up at 1001 ms

One at a time
  none

Final stock
  A  ivory  10 boxes  version 0  on s1
  B  ivory  30 boxes  version 0  on s2

Messages: 4 sent, 0 dropped, 0 repeated
