Failures
  none

Outcomes
  bath     committed
  hall     committed
  porch    committed  on try 2
  terrace  committed
  yard     rejected   short: the ivory lots have only 2 boxes

One at a time
  1.  bath     takes A:5 B:1
  2.  hall     takes C:7
  3.  porch    takes B:9 after bath
  4.  terrace  takes A:4 B:20 after bath porch

Final stock
  A  ivory  1 box    version 2  on s1 s2
  B  ivory  0 boxes  version 3  on s2 s3
  C  ivory  1 box    version 1  on s3 s1

Messages: 60 sent, 0 dropped, 0 repeated
