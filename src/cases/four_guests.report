                                                     Won  Drawn  Lost  Points
 1  Comfort, who asks after your mother at the dock   15      6     1      36
 2  Fatou, who does everything on schedule            15      2     5      32
 2  Philomena, who saves herself for later            15      2     5      32
 4  Akosua, who never speaks                          14      0     8      28
 5  Ngozi, who returns every question                 10      3     9      23
 5  Yaa, who asks when the current is hers             8      7     7      23
 7  Zainab, who turns sociable when losing             9      2    11      20
 8  Bisi, who asks everything at once                  8      2    12      18
 9  Nkechi, who only came to watch                     0     16     6      16
 9  Adébísí, who thinks <twice> & then rests           7      2    13      16
11  Oluwafunmike, who reads the water                  3      4    15      10
11  Wanjiru, who just pulls                            3      4    15      10

Nkechi against Akosua: north lost, south lost
Nkechi against Comfort: north drew, south drew
Nkechi against Bisi: north drew, south drew
Nkechi against Ngozi: north drew, south drew
Nkechi against Fatou: north lost, south lost
Nkechi against Zainab: north drew, south drew
Nkechi against Philomena: north lost, south lost
Nkechi against Yaa: north drew, south drew
Nkechi against Adébísí: north drew, south drew
Nkechi against Oluwafunmike: north drew, south drew
Nkechi against Wanjiru: north drew, south drew

Bisi (north bank) against Nkechi (south bank), with 1 change of lead
   0  The ladies take their ropes. The ferry is ready.
   0  Bisi consults Nkechi about the weather.
   1  The ferry inclines toward Nkechi.
   2  Rain is possible. The ferry now favors Bisi.
   3  Bisi inquires about Nkechi's roof.
   5  The roof is holding.
   7  Bisi asks after Nkechi's mother.
   8  The ferry has entered a field.
   9  Her mother is well.
  11  The ferry has rejoined the canal.
  14  Nothing is said.
  26  The ferry has entered a field.
  28  The ferry has rejoined the canal.
  34  The ferry has entered a field.
  37  The ferry has rejoined the canal.
  48  The ferry has entered a field.
  50  The ferry has rejoined the canal.
  59  The ferry has entered a field.
  61  The ferry has rejoined the canal.
  69  The ferry has entered a field.
  72  It is too dark to continue. It is a draw.
  72  The ladies are thanked.
