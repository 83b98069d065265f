guest Nkechi, who only came to watch
rest

guest Adébísí, who thinks <twice> & then rests
  rest when jaw < 12
  ask weather

guest Oluwafunmike, who reads the water
ask mother when current > 100 and lead < -50
ask roof when beat = 20
ask weather when current < -299
rest when jaw = 0

guest Wanjiru, who just pulls
