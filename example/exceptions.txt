ex-am-ple
pres-ent
