    13 ms  bath's clerk -> s2: read A
    22 ms  s2 -> bath's clerk: A is at version 0
    37 ms  bath's clerk -> s1: check bath on A
    37 ms  s1 -> s2: check bath on A (dropped)
   214 ms  bath's clerk -> s1: check bath on A
   251 ms  s1 -> s2: check bath on A
   251 ms  s2 -> s1: commit bath on A (dropped)
   353 ms  s1 -> s2: check bath on A
   368 ms  s2 -> s1: commit bath on A
   379 ms  s1 -> bath's clerk: committed
  1000 ms  hall's clerk -> s3: read B (dropped)
  1012 ms  hall's clerk -> s2: read A
  1013 ms  s2 -> hall's clerk: A is at version 1 with 8 boxes
  1030 ms  s2 fails
  1205 ms  hall's clerk -> s3: read B
  1215 ms  s3 -> hall's clerk: B is at version 0 with 4 boxes
  1222 ms  hall's clerk -> s1: check hall on A
  1230 ms  s1 -> s2: check hall on A after bath (nobody there)
  1283 ms  s1 -> bath's clerk: committed
  1330 ms  s2#2 replaces s2
  1330 ms  the keeper -> hall's clerk: use roster 1 (dropped)
  1338 ms  the keeper -> s1: use roster 1
  1339 ms  the keeper -> s3: use roster 1
  1342 ms  s2#2 -> s1: send a copy of A
  1351 ms  s1 -> the keeper: using roster 1
  1352 ms  s3 -> the keeper: using roster 1
  1362 ms  s1 -> s2#2: copy of A at version 1
  1363 ms  s2#2 -> s3: check hall on B after bath
  1381 ms  s3 -> s2#2: commit hall on A
  1381 ms  s2#2 -> s1: commit hall on A (dropped)
  1407 ms  hall's clerk -> s1: check hall on A
  1429 ms  s1 -> s2#2: check hall on A after bath
  1444 ms  s2#2 -> s1: commit hall on A
  1449 ms  s1 -> hall's clerk: committed
  1538 ms  the keeper -> hall's clerk: use roster 1
  1553 ms  hall's clerk -> the keeper: using roster 1
  2120 ms  s1 -> the keeper: using roster 1

Failures
  s2  failed at 1030 ms  replaced by s2#2 at 1330 ms

Outcomes
  bath  committed
  hall  committed

One at a time
  1.  bath  takes A:1
  2.  hall  takes A:8 B:3 after bath

Final stock
  A  ivory  0 boxes  version 2  on s1 s2#2
  B  ivory  1 box    version 1  on s3

Messages: 32 sent, 5 dropped, 3 repeated
