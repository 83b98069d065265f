                                                    Won  Drawn  Lost  Points
1  Akosua, who never speaks                          11      0     7      22
2  Comfort, who asks after your mother at the dock    9      3     6      21
3  Yaa, who asks when the current is hers            10      0     8      20
4  Ngozi, who returns every question                  9      1     8      19
5  Fatou, who does everything on schedule             7      4     7      18
5  Efua, who opens with the weather                   9      0     9      18
7  Philomena, who saves herself for later             8      1     9      17
7  Nkechi, who lets you go first                      8      1     9      17
9  Bisi, who asks everything at once                  7      0    11      14
9  Zainab, who turns sociable when losing             7      0    11      14

Nkechi against Akosua: north lost, south lost
Nkechi against Comfort: north drew, south lost
Nkechi against Bisi: north won, south won
Nkechi against Ngozi: north won, south won
Nkechi against Fatou: north lost, south won
Nkechi against Zainab: north lost, south won
Nkechi against Philomena: north won, south lost
Nkechi against Yaa: north lost, south lost
Nkechi against Efua: north lost, south won

Efua (north bank) against Nkechi (south bank), with 6 changes of lead
   0  The ladies take their ropes. The ferry is ready.
   0  Nothing is said.
   1  The ferry inclines toward Nkechi.
   4  Efua consults Nkechi about the weather.
   6  Nkechi blames the moon.
   9  The conversation lapses.
  10  Nkechi consults Efua about the weather. The ferry now favors Efua.
  12  Efua has ordered sun.
  14  The ferry has gone back to Nkechi.
  15  Efua inquires about Nkechi's roof.
  17  The roof is holding.
  21  There is a companionable silence.
  23  Nkechi inquires about Efua's roof. On reflection, the ferry prefers Efua.
  25  Efua has two roofs.
  28  Nkechi has the ferry for the time being.
  29  Both ladies have their mouths full.
  38  The ferry now favors Efua.
  41  Nothing is said. The ferry has docked on Nkechi's side, by 12 cm.
  41  The ladies are thanked.
