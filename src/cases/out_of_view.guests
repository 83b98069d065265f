guest Ama, who pulls in time
answer mother: She counts. | One. | Two. | Three. | Four.
ask mother when beat = 41
rest when beat < 9
pull when beat < 11
rest when beat < 18
pull when beat < 20
rest when beat < 27
pull when beat < 29
rest when beat < 36
guest Esi, who pulls in time
ask mother when beat = 41
pull when beat < 11
rest when beat < 18
pull when beat < 20
rest when beat < 27
pull when beat < 29
rest when beat < 36
