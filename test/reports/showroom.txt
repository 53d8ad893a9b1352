Failures
  s1  failed at 50 ms    replaced by s1#2 at 350 ms
  s4  failed at 6040 ms  replaced by s4#2 at 6340 ms

Outcomes
  kitchen  committed
  cellar   committed
  terrace  rejected   short: C has only 12 boxes
  stairs   rejected   wrong shade: D is slate
  hall     rejected   outdated: it read B at version 1, and found 2
  porch    committed

One at a time
  1.  kitchen  takes A:10 B:5
  2.  cellar   takes D:30
  3.  porch    takes B:5 C:2 after kitchen

Final stock
  A  ivory  30 boxes  version 1  on s2 s1#2
  B  ivory  15 boxes  version 2  on s3 s1#2
  C  ivory  10 boxes  version 1  on s2 s4#2
  D  slate  0 boxes   version 1  on s3 s4#2

Messages: 87 sent, 0 dropped, 0 repeated
