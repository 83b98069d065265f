guest Efua, who opens with the weather
ask weather when beat > 3
ask roof when beat > 14
rest when jaw < 7
answer weather: Efua has ordered sun. | I have ordered sun. | It is coming by ferry.
answer roof: Efua has two roofs. | I have two. | One is for best. | It stays indoors.

guest Nkechi, who lets you go first
answer weather: Nkechi blames the moon. | It is the moon. | I have written to it.
ask weather when beat > 9
ask roof when beat > 22
rest when jaw < 7
