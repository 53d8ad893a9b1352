Failures
  none

Outcomes
  hall  committed
  bath  committed
  den   rejected   wrong shade: A is ivory
  yard  rejected   short: the blue lots have only 0 boxes

One at a time
  1.  hall  takes B:4
  2.  bath  takes B:2 after hall

Final stock
  A  ivory     10 boxes  version 0  on s1
  B  ral:9001  3 boxes   version 2  on s1 s2

Messages: 16 sent, 0 dropped, 0 repeated
