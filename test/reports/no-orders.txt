Failures
  none

Outcomes
  none

One at a time
  none

Final stock
  Å  blå  1 box  version 0  on s1

Messages: 0 sent, 0 dropped, 0 repeated
