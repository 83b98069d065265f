                                                     Won  Drawn  Lost  Points
 1  Akosua, who never speaks                           9      2     7      20
 1  Fatou, who does everything on schedule             8      4     6      20
 3  Bisi, who asks everything at once                  9      1     8      19
 3  Philomena, who saves herself for later             7      5     6      19
 5  Ngozi, who returns every question                  8      2     8      18
 5  Zainab, who turns sociable when losing             8      2     8      18
 5  A, who swings                                      7      4     7      18
 8  Comfort, who asks after your mother at the dock    7      3     8      17
 9  Yaa, who asks when the current is hers             6      4     8      16
10  B, who swings                                      4      7     7      15

B against Akosua: north lost, south lost
B against Comfort: north lost, south won
B against Bisi: north lost, south drew
B against Ngozi: north won, south won
B against Fatou: north drew, south lost
B against Zainab: north drew, south drew
B against Philomena: north lost, south lost
B against Yaa: north drew, south won
B against A: north drew, south drew

A (north bank) against B (south bank), with 7 changes of lead
   0  The ladies take their ropes. The ferry is ready.
   0  Nothing is said.
   1  The ferry inclines toward B.
   5  The ferry has entered a field.
   9  The ferry has rejoined the canal.
  10  The ferry now favors A.
  11  The ferry has entered a field.
  19  The ferry has rejoined the canal.
  20  The ferry has gone back to B.
  21  The ferry has entered a field.
  30  The ferry has rejoined the canal.
  31  The ferry has entered a field.
  40  The ferry has rejoined the canal.
  41  The ferry has entered a field.
  50  The ferry has rejoined the canal.
  51  The ferry has entered a field.
  60  The ferry has rejoined the canal.
  61  The ferry has entered a field.
  70  The ferry has rejoined the canal.
  71  The ferry has arrived in a field. It is a draw.
  71  The ladies are thanked.
