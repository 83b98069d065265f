                                                    Won  Drawn  Lost  Points
1  Ngozi, who returns every question                  9      0     5      18
1  Fatou, who does everything on schedule             8      2     4      18
3  Yaa, who asks when the current is hers             8      1     5      17
4  Comfort, who asks after your mother at the dock    7      2     5      16
4  Philomena, who saves herself for later             7      2     5      16
6  Zainab, who turns sociable when losing             7      1     6      15
7  Akosua, who never speaks                           5      0     9      10
8  Bisi, who asks everything at once                  1      0    13       2

Akosua against Comfort: north won, south lost
Akosua against Bisi: north won, south lost
Akosua against Ngozi: north won, south lost
Akosua against Fatou: north won, south lost
Akosua against Zainab: north lost, south won
Akosua against Philomena: north lost, south lost
Akosua against Yaa: north lost, south lost

Zainab (north bank) against Akosua (south bank), with 6 changes of lead
   0  The ladies take their ropes. The ferry is ready.
   0  Nothing is said.
   1  The ferry inclines toward Akosua.
   7  The ferry now favors Zainab.
   8  The ferry has gone back to Akosua.
  10  Zainab consults Akosua about the weather.
  12  Rain is indicated.
  14  On reflection, the ferry prefers Zainab.
  15  The conversation lapses.
  21  Akosua has the ferry for the time being.
  22  Zainab inquires about Akosua's roof.
  24  The roof has a hole.
  26  Zainab asks after Akosua's mother.
  28  Her mother appears to be well.
  31  The ferry now favors Zainab.
  33  There is a companionable silence.
  38  The ferry has gone back to Akosua.
  39  The ferry has docked on Akosua's side, by 2.20 m.
  39  The ladies are thanked.
