guest A, who swings
pull when beat > 6 and beat < 10
pull when beat > 16 and beat < 20
pull when beat > 26 and beat < 30
pull when beat > 36 and beat < 40
pull when beat > 46 and beat < 50
pull when beat > 56 and beat < 60
pull when beat > 66 and beat < 70
rest
guest B, who swings
pull when beat < 7
pull when beat > 6 and beat < 10
pull when beat > 16 and beat < 20
pull when beat > 26 and beat < 30
pull when beat > 36 and beat < 40
pull when beat > 46 and beat < 50
pull when beat > 56 and beat < 60
pull when beat > 66 and beat < 70
rest
