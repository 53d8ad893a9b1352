Failures
  none

Outcomes
  terrace  committed
  hall     rejected   short: the ivory lots have only 13 boxes
  pool     rejected   short: the teal lots have only 0 boxes

One at a time
  1.  terrace  takes B:30 C:5 D:30

Final stock
  A  ivory  10 boxes  version 0  on s1
  B  ivory  0 boxes   version 1  on s2
  C  ivory  3 boxes   version 1  on s3
  D  ivory  0 boxes   version 1  on s4

Messages: 22 sent, 0 dropped, 0 repeated
