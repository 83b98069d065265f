                                                     Won  Drawn  Lost  Points
 1  Comfort, who asks after your mother at the dock   11      3     4      25
 1  Philomena, who saves herself for later            12      1     5      25
 3  Ama, who pulls in time                             9      5     4      23
 4  Ngozi, who returns every question                  9      1     8      19
 4  Zainab, who turns sociable when losing             9      1     8      19
 6  Yaa, who asks when the current is hers             9      0     9      18
 7  Akosua, who never speaks                           7      1    10      15
 7  Fatou, who does everything on schedule             5      5     8      15
 9  Esi, who pulls in time                             4      6     8      14
10  Bisi, who asks everything at once                  3      1    14       7

Ama against Akosua: north won, south drew
Ama against Comfort: north won, south won
Ama against Bisi: north won, south drew
Ama against Ngozi: north won, south lost
Ama against Fatou: north won, south won
Ama against Zainab: north lost, south drew
Ama against Philomena: north lost, south won
Ama against Yaa: north won, south lost
Ama against Esi: north drew, south drew

Ama (north bank) against Esi (south bank), with 7 changes of lead
   0  The ladies take their ropes. The ferry is ready.
   0  Nothing is said.
   1  The ferry inclines toward Esi.
   4  The ferry has entered a field.
   6  The ferry has rejoined the canal.
   8  The ferry now favors Ama.
  10  The ferry has entered a field.
  14  The ferry has rejoined the canal.
  15  The ferry has gone back to Esi.
  16  The ferry has entered a field.
  22  The ferry has rejoined the canal.
  23  On reflection, the ferry prefers Ama.
  24  The ferry has entered a field.
  31  The ferry has rejoined the canal.
  32  The ferry has entered a field.
  39  The ferry has rejoined the canal.
  40  The ferry has entered a field.
  47  The ferry has rejoined the canal.
  48  The ferry has entered a field.
  55  The ferry has rejoined the canal.
  56  The ferry has arrived in a field. It is a draw.
  56  The ladies are thanked.
