                                                    Won  Drawn  Lost  Points
1  Comfort, who asks after your mother at the dock   13      1     2      27
2  Adjoa, who waits for a fresh rival                 9      2     5      20
3  Fatou, who does everything on schedule             8      3     5      19
3  Philomena, who saves herself for later             9      1     6      19
5  Yaa, who asks when the current is hers             8      1     7      17
6  Ngozi, who returns every question                  8      0     8      16
7  Zainab, who turns sociable when losing             5      1    10      11
8  Akosua, who never speaks                           4      1    11       9
9  Bisi, who asks everything at once                  3      0    13       6

Adjoa against Akosua: north drew, south won
Adjoa against Comfort: north lost, south lost
Adjoa against Bisi: north won, south won
Adjoa against Ngozi: north lost, south lost
Adjoa against Fatou: north drew, south won
Adjoa against Zainab: north won, south won
Adjoa against Philomena: north won, south lost
Adjoa against Yaa: north won, south won

Adjoa (north bank) against Zainab (south bank), with 6 changes of lead
   0  The ladies take their ropes. The ferry is ready.
   0  Nothing is said.
   1  The ferry inclines toward Adjoa.
   7  The ferry now favors Zainab.
  14  The ferry has gone back to Adjoa.
  15  Zainab consults Adjoa about the weather.
  17  Rain is possible.
  18  Zainab inquires about Adjoa's roof.
  20  The roof is holding.
  22  On reflection, the ferry prefers Zainab.
  24  The conversation lapses.
  29  Both ladies ask at once. Adjoa has the ferry for the time being.
  31  Both answer in full. Neither is listening.
  32  The ferry has entered a field.
  33  Her mother is well.
  35  Adjoa asks after Zainab's mother. The ferry has rejoined the canal.
  37  Her mother is well, and watching.
  38  The ferry now favors Zainab.
  42  There is a companionable silence. The ferry has gone back to Adjoa.
  43  The ferry has docked on Adjoa's side, by 1.23 m.
  43  The ladies are thanked.
