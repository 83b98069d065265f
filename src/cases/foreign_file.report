                                                    Won  Drawn  Lost  Points
1  Comfort, who asks after your mother at the dock    9      2     5      20
1  Ngozi, who returns every question                 10      0     6      20
1  Philomena, who saves herself for later             9      2     5      20
4  Yaa, who asks when the current is hers             9      1     6      19
5  Fatou, who does everything on schedule             8      2     6      18
6  Zainab, who turns sociable when losing             8      1     7      17
7  Ama, who is #1 at home                             7      0     9      14
8  Akosua, who never speaks                           6      0    10      12
9  Bisi, who asks everything at once                  2      0    14       4

Ama against Akosua: north won, south lost
Ama against Comfort: north lost, south lost
Ama against Bisi: north won, south lost
Ama against Ngozi: north won, south lost
Ama against Fatou: north won, south won
Ama against Zainab: north won, south lost
Ama against Philomena: north lost, south lost
Ama against Yaa: north won, south lost

Ama (north bank) against Bisi (south bank), with 6 changes of lead
   0  The ladies take their ropes. The ferry is ready.
   0  Bisi consults Ama about the weather.
   1  The ferry inclines toward Ama.
   2  It is dry: for now.
   3  Bisi inquires about Ama's roof. The ferry now favors Bisi.
   5  The roof is holding.
   7  Bisi asks after Ama's mother.
   9  Her mother is well.
  12  Ama inquires about Bisi's roof. The ferry has entered a field.
  14  The roof has been found. The ferry has rejoined the canal.
  16  The ferry has gone back to Ama.
  18  Nothing is said.
  19  The ferry has entered a field.
  20  The ferry has rejoined the canal.
  24  On reflection, the ferry prefers Bisi.
  32  Ama has the ferry for the time being.
  34  The ferry now favors Bisi.
  40  The ferry has gone back to Ama.
  43  The ferry has docked on Ama's side, by 52 cm.
  43  The ladies are thanked.
