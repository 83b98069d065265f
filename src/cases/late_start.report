                                                    Won  Drawn  Lost  Points
1  Comfort, who asks after your mother at the dock   12      1     3      25
2  Fatou, who does everything on schedule             9      2     5      20
2  Yaa, who asks when the current is hers             9      2     5      20
4  Ama, who starts late                               8      3     5      19
5  Philomena, who saves herself for later             8      1     7      17
6  Zainab, who turns sociable when losing             5      3     8      13
7  Ngozi, who returns every question                  6      0    10      12
8  Bisi, who asks everything at once                  5      0    11      10
9  Akosua, who never speaks                           4      0    12       8

Ama against Akosua: north won, south won
Ama against Comfort: north won, south lost
Ama against Bisi: north lost, south lost
Ama against Ngozi: north won, south won
Ama against Fatou: north won, south lost
Ama against Zainab: north drew, south drew
Ama against Philomena: north won, south won
Ama against Yaa: north lost, south drew

Comfort (north bank) against Ama (south bank), with 4 changes of lead
   0  The ladies take their ropes. The ferry is ready.
   0  Nothing is said.
   1  The ferry inclines toward Comfort.
   5  The ferry has entered a field.
  10  The ferry has rejoined the canal.
  15  The ferry now favors Ama.
  19  The ferry has gone back to Comfort.
  25  The ferry has entered a field.
  29  The ferry has rejoined the canal.
  37  The ferry has entered a field.
  40  The ferry has rejoined the canal.
  56  The ferry has entered a field.
  60  The ferry has rejoined the canal.
  64  On reflection, the ferry prefers Ama.
  67  Comfort asks after Ama's mother.
  69  Her mother is well.
  72  The ferry has docked on Comfort's side, by 12 cm.
  72  The ladies are thanked.
