                                                    Won  Drawn  Lost  Points
1  Ngozi, who returns every question                  9      1     6      19
1  Zainab, who turns sociable when losing             9      1     6      19
3  Comfort, who asks after your mother at the dock    7      4     5      18
3  Philomena, who saves herself for later             8      2     6      18
5  Akosua, who never speaks                           8      1     7      17
5  Esi, who rests when tired                          8      1     7      17
7  Fatou, who does everything on schedule             6      3     7      15
8  Bisi, who asks everything at once                  7      0     9      14
9  Yaa, who asks when the current is hers             3      1    12       7

Akosua (north bank) against Fatou (south bank), with 7 changes of lead
   0  The ladies take their ropes. The ferry is ready.
   0  Nothing is said.
   1  The ferry inclines toward Fatou.
   4  The ferry now favors Akosua.
   7  The ferry has gone back to Fatou.
  10  On reflection, the ferry prefers Akosua.
  11  Fatou consults Akosua about the weather. Fatou has the ferry for the time being.
  13  Rain is indicated.
  16  The conversation lapses.
  23  Fatou inquires about Akosua's roof. The ferry now favors Akosua.
  25  The roof has a hole. The ferry has gone back to Fatou.
  29  There is a companionable silence.
  31  On reflection, the ferry prefers Akosua.
  34  The ferry has docked on Akosua's side, by 3.70 m.
  34  The ladies are thanked.
