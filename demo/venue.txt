# Town hall
crowd -32768,-32768 32767,-24000
balcony 12000,9000 32767,15000 32767,22000 12000,14000
camera -17000,-1000 -15000,1000
