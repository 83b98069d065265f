guest Ama, who pulls in time
rest when beat < 4
pull when beat < 7
rest when beat < 12
pull when beat < 15
rest when beat < 20
pull when beat < 23
rest when beat < 28
pull when beat < 31
rest when beat < 36
pull when beat < 39
rest when beat < 44
pull when beat < 47
rest when beat < 52
guest Esi, who pulls in time
pull when beat < 7
rest when beat < 12
pull when beat < 15
rest when beat < 20
pull when beat < 23
rest when beat < 28
pull when beat < 31
rest when beat < 36
pull when beat < 39
rest when beat < 44
pull when beat < 47
rest when beat < 52
