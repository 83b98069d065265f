                                                    Won  Drawn  Lost  Points
1  Yaa, who asks when the current is hers            10      1     5      21
2  Ngozi, who returns every question                 10      0     6      20
2  Fatou, who does everything on schedule             9      2     5      20
2  Philomena, who saves herself for later             9      2     5      20
5  Comfort, who asks after your mother at the dock    8      2     6      18
6  Zainab, who turns sociable when losing             8      1     7      17
7  Akosua, who never speaks                           6      0    10      12
7  Ama, who repeats things                            6      0    10      12
9  Bisi, who asks everything at once                  2      0    14       4

Ama against Akosua: north won, south lost
Ama against Comfort: north won, south lost
Ama against Bisi: north won, south lost
Ama against Ngozi: north won, south lost
Ama against Fatou: north won, south lost
Ama against Zainab: north lost, south won
Ama against Philomena: north lost, south lost
Ama against Yaa: north lost, south lost

Zainab (north bank) against Ama (south bank), with 6 changes of lead
   0  The ladies take their ropes. The ferry is ready.
   0  Nothing is said.
   1  The ferry inclines toward Ama.
   7  The ferry now favors Zainab.
   8  The ferry has gone back to Ama.
  10  Zainab consults Ama about the weather.
  12  Rain is possible.
  14  On reflection, the ferry prefers Zainab.
  15  The conversation lapses.
  21  Ama has the ferry for the time being.
  22  Zainab inquires about Ama's roof.
  24  Zainab inquires about Ama's roof.
  26  Zainab asks after Ama's mother.
  28  Her mother is well.
  31  The ferry now favors Zainab.
  33  There is a companionable silence.
  38  The ferry has gone back to Ama.
  39  The ferry has docked on Ama's side, by 2.20 m.
  39  The ladies are thanked.
