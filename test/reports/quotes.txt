Failures
  none

Outcomes
  bath   committed
  hall   rejected   late: given up at 5000 ms
  porch  rejected   late: given up at 7001 ms
  den    committed

One at a time
  1.  bath  takes A:4
  2.  den   takes B:8

Final stock
  A  ivory  6 boxes  version 1  on s1 s2
  B  ivory  2 boxes  version 1  on s2 s3

Messages: 20 sent, 0 dropped, 0 repeated
