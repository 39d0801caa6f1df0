hy-phen-ation
ta-ble
ex-am-ple
pa-per
pres-ent
