kind,name,memory_gb,cores,host,backups,flags
host,north,80,16,,,keep
host,south,64,16,,,keep
host,relic,96,16,,,retire
machine,ledger,64,8 office,north,,
machine,shop,48,8 evening,south,,
machine,batch,32,12 night,relic,,
