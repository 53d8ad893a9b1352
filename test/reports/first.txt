Failures
  s1  failed at 50 ms  replaced by s1#2 at 350 ms

Outcomes
  kitchen  committed
  terrace  rejected   short: B has only 20 boxes
  hall     rejected   outdated: it read B at version 1, and found 2
  porch    committed

One at a time
  1.  kitchen  takes A:10 B:5
  2.  porch    takes B:5 after kitchen

Final stock
  A  ivory  30 boxes  version 1  on s2 s1#2
  B  ivory  15 boxes  version 2  on s2 s3

Messages: 45 sent, 4 dropped, 1 repeated
