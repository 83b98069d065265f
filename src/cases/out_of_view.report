                                                     Won  Drawn  Lost  Points
 1  Comfort, who asks after your mother at the dock   13      1     4      27
 2  Esi, who pulls in time                            12      2     4      26
 3  Philomena, who saves herself for later            11      1     6      23
 4  Fatou, who does everything on schedule             8      3     7      19
 5  Ngozi, who returns every question                  8      2     8      18
 5  Yaa, who asks when the current is hers             9      0     9      18
 7  Zainab, who turns sociable when losing             8      0    10      16
 8  Bisi, who asks everything at once                  7      0    11      14
 9  Akosua, who never speaks                           5      0    13      10
10  Ama, who pulls in time                             4      1    13       9

Ama against Akosua: north won, south won
Ama against Comfort: north lost, south lost
Ama against Bisi: north lost, south lost
Ama against Ngozi: north lost, south lost
Ama against Fatou: north lost, south lost
Ama against Zainab: north lost, south won
Ama against Philomena: north lost, south lost
Ama against Yaa: north lost, south lost
Ama against Esi: north drew, south won

Ama (north bank) against Esi (south bank), with 7 changes of lead
   0  The ladies take their ropes. The ferry is ready.
   0  Nothing is said.
   1  The ferry inclines toward Esi.
   4  The ferry has entered a field.
  10  The ferry has rejoined the canal.
  11  The ferry now favors Ama.
  13  The ferry has entered a field.
  20  The ferry has rejoined the canal.
  21  The ferry has gone back to Esi.
  22  The ferry has entered a field.
  30  The ferry has rejoined the canal.
  31  The ferry has entered a field.
  39  The ferry has rejoined the canal.
  40  The ferry has entered a field.
  41  Both ladies ask at once.
  43  Both answer in full. Neither is listening.
  46  Nothing is said.
  48  The conversation lapses.
  49  The ferry has rejoined the canal.
  50  The ferry has entered a field.
  58  The ferry has rejoined the canal.
  59  The ferry has gone back to Esi.
  60  The ferry has entered a field.
  65  The ferry has rejoined the canal.
  67  On reflection, the ferry prefers Ama.
  71  The ferry has arrived in a field. It is a draw.
  71  The ladies are thanked.
