                                                    Won  Drawn  Lost  Points
1  Comfort, who asks after your mother at the dock   10      2     4      22
1  Philomena, who saves herself for later            10      2     4      22
1  Efua, who has studied Comfort                     10      2     4      22
4  Yaa, who asks when the current is hers             5      8     3      18
5  Zainab, who turns sociable when losing             7      2     7      16
6  Fatou, who does everything on schedule             6      3     7      15
7  Ngozi, who returns every question                  4      3     9      11
8  Akosua, who never speaks                           5      0    11      10
9  Bisi, who asks everything at once                  4      0    12       8

Efua against Akosua: north won, south won
Efua against Comfort: north lost, south won
Efua against Bisi: north won, south won
Efua against Ngozi: north won, south won
Efua against Fatou: north drew, south won
Efua against Zainab: north won, south lost
Efua against Philomena: north won, south lost
Efua against Yaa: north drew, south lost

Efua (north bank) against Bisi (south bank), with 6 changes of lead
   0  The ladies take their ropes. The ferry is ready.
   0  Bisi consults Efua about the weather.
   1  The ferry inclines toward Efua.
   2  Rain is possible.
   3  Bisi inquires about Efua's roof.
   4  The ferry now favors Bisi.
   5  The roof is holding.
   7  Bisi asks after Efua's mother.
   9  Her mother is well.
  14  Nothing is said.
  16  The ferry has gone back to Efua.
  23  On reflection, the ferry prefers Bisi.
  31  Efua has the ferry for the time being.
  37  Efua asks after Bisi's mother. The ferry now favors Bisi.
  39  Her mother is well, and engaged.
  42  The ferry has gone back to Efua.
  43  The ferry has docked on Efua's side, by 2.63 m.
  43  The ladies are thanked.
