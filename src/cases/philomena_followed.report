                                                    Won  Drawn  Lost  Points
1  Zainab, who turns sociable when losing             8      2     4      18
2  Bisi, who asks everything at once                  8      0     6      16
3  Ngozi, who returns every question                  6      3     5      15
3  Fatou, who does everything on schedule             6      3     5      15
5  Philomena, who saves herself for later             6      2     6      14
6  Akosua, who never speaks                           5      2     7      12
6  Yaa, who asks when the current is hers             4      4     6      12
8  Comfort, who asks after your mother at the dock    2      6     6      10

Philomena against Akosua: north won, south won
Philomena against Comfort: north won, south lost
Philomena against Bisi: north won, south lost
Philomena against Ngozi: north lost, south lost
Philomena against Fatou: north drew, south won
Philomena against Zainab: north lost, south drew
Philomena against Yaa: north lost, south won

Zainab (north bank) against Philomena (south bank), with 6 changes of lead
   0  The ladies take their ropes. The ferry is ready.
   0  Nothing is said.
   1  The ferry inclines toward Philomena.
   3  The ferry now favors Zainab.
   8  The ferry has gone back to Philomena.
   9  Zainab consults Philomena about the weather.
  11  It will rain eventually.
  12  Zainab inquires about Philomena's roof.
  14  The roof can wait.
  16  Zainab asks after Philomena's mother.
  18  Her mother is well.
  20  On reflection, the ferry prefers Zainab.
  23  The conversation lapses.
  26  Philomena has the ferry for the time being.
  32  Philomena inquires about Zainab's roof.
  34  There is a goat on the roof.
  36  Philomena consults Zainab about the weather.
  38  She has washing out. The ferry now favors Zainab.
  40  The ferry has gone back to Philomena.
  41  The ferry has docked in the middle. It is a draw.
  41  The ladies are thanked.
