Failures
  none

Outcomes
  bath  committed
  hall  rejected   late: given up at 2025 ms, on try 2

One at a time
  1.  bath  takes A:4

Final stock
  A  ivory  6 boxes  version 1  on s1

Messages: 10 sent, 0 dropped, 0 repeated
