Failures
  none

Outcomes
  hall   rejected   late: given up at 5000 ms
  porch  committed

One at a time
  1.  porch  takes A:9

Final stock
  A  ivory  1 box     version 1  on s1 s2
  B  ivory  10 boxes  version 0  on s3

Messages: 10 sent, 0 dropped, 0 repeated
