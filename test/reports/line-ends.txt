Failures
  none

Outcomes
  hall  committed
  yard  rejected   short: B has only 1,200 boxes
  den   rejected   short: the ivory lots have only 2,700 boxes

One at a time
  1.  hall  takes A:1000

Final stock
  A  ivory  1,500 boxes  version 1  on s1
  B  ivory  1,200 boxes  version 0  on s2

Messages: 12 sent, 0 dropped, 0 repeated
