Failures
  s1  failed at 1000 ms  replaced by s1#2 at 1300 ms
  s2  failed at 1400 ms  replaced by s2#2 at 1700 ms

Outcomes
  bath  committed
  hall  committed

One at a time
  1.  bath  takes A:4
  2.  hall  takes A:5 after bath

Final stock
  A  ivory  1 box  version 2  on s1#2 s2#2

Messages: 21 sent, 0 dropped, 0 repeated
