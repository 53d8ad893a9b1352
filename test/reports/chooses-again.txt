Failures
  none

Outcomes
  bath   committed
  hall   committed  on try 2
  porch  rejected   outdated: it read A at version 0, and found 1
  yard   rejected   short: the ivory lots have only 26 boxes, on try 2

One at a time
  1.  bath  takes A:5 B:1
  2.  hall  takes B:8 after bath

Final stock
  A  ivory  5 boxes   version 1  on s1
  B  ivory  21 boxes  version 2  on s2

Messages: 36 sent, 0 dropped, 0 repeated
