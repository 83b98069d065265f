                                                    Won  Drawn  Lost  Points
1  Comfort, who asks after your mother at the dock   13      1     2      27
2  Adjoa, who waits for a fresh rival                 9      2     5      20
3  Fatou, who does everything on schedule             8      3     5      19
3  Philomena, who saves herself for later             9      1     6      19
5  Yaa, who asks when the current is hers             8      1     7      17
6  Ngozi, who returns every question                  8      0     8      16
7  Zainab, who turns sociable when losing             5      1    10      11
8  Akosua, who never speaks                           4      1    11       9
9  Bisi, who asks everything at once                  3      0    13       6

Comfort (north bank) against Zainab (south bank), with 6 changes of lead
   0  The ladies take their ropes. The ferry is ready.
   0  Nothing is said.
   1  The ferry inclines toward Comfort.
   8  The ferry now favors Zainab.
  15  The ferry has gone back to Comfort.
  16  Zainab consults Comfort about the weather.
  18  Her knee expects rain.
  19  Zainab inquires about Comfort's roof.
  21  A man has seen the roof.
  22  On reflection, the ferry prefers Zainab.
  25  The conversation lapses. The ferry has entered a field.
  27  The ferry has rejoined the canal.
  29  Zainab asks after Comfort's mother. Comfort has the ferry for the time being.
  31  Her mother is well. The ferry has entered a field.
  33  The ferry has rejoined the canal.
  36  Comfort asks after Zainab's mother. The ferry now favors Zainab.
  38  Her mother is well, and watching.
  42  The ferry has gone back to Comfort.
  43  The ferry has docked on Comfort's side, by 2.95 m.
  43  The ladies are thanked.
