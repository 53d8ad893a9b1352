Failures
  none

Outcomes
  bath    committed
  cellar  committed
  hall    rejected   outdated: it read A at version 0, and found 1
  stairs  rejected   wrong shade: D is slate
  den     rejected   outdated: it read D at version 0, and found 1
  yard    rejected   short: the ivory lots have only 10 boxes

One at a time
  1.  bath    takes A:10
  2.  cellar  takes D:9

Final stock
  A  ivory  0 boxes  version 1  on s1 s2
  D  slate  1 box    version 1  on s3

Messages: 26 sent, 0 dropped, 0 repeated
