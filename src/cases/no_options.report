                                                    Won  Drawn  Lost  Points
1  Comfort, who asks after your mother at the dock   11      1     2      23
2  Fatou, who does everything on schedule             8      2     4      18
3  Philomena, who saves herself for later             8      1     5      17
3  Yaa, who asks when the current is hers             8      1     5      17
5  Ngozi, who returns every question                  6      0     8      12
6  Zainab, who turns sociable when losing             5      1     8      11
7  Akosua, who never speaks                           4      0    10       8
8  Bisi, who asks everything at once                  3      0    11       6

Comfort (north bank) against Zainab (south bank), with 6 changes of lead
   0  The ladies take their ropes. The ferry is ready.
   0  Nothing is said.
   1  The ferry inclines toward Comfort.
   8  The ferry now favors Zainab.
  15  The ferry has gone back to Comfort.
  16  Zainab consults Comfort about the weather.
  18  Her knee expects rain.
  19  Zainab inquires about Comfort's roof.
  21  A man has seen the roof.
  22  On reflection, the ferry prefers Zainab.
  25  The conversation lapses. The ferry has entered a field.
  27  The ferry has rejoined the canal.
  29  Zainab asks after Comfort's mother. Comfort has the ferry for the time being.
  31  Her mother is well. The ferry has entered a field.
  33  The ferry has rejoined the canal.
  36  Comfort asks after Zainab's mother. The ferry now favors Zainab.
  38  Her mother is well, and watching.
  42  The ferry has gone back to Comfort.
  43  The ferry has docked on Comfort's side, by 2.95 m.
  43  The ladies are thanked.
