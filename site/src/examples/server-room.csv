kind,name,memory_gb,cores,host,backups,flags
host,atlas,128,32,,,
host,birch,128,32,,,
host,cedar,128,24,,,
host,delta,96,24,,,
host,ember,96,24,,,
host,flint,96,16,,,
host,grove,64,16,,,
machine,db-1,48,12 office,atlas,db-2,pinned
machine,web-1,16,8 evening,atlas,web-2,
machine,db-2,48,8 office,birch,db-1,
machine,mail,32,6 office,birch,,
machine,erp,68,12 office,cedar,,
machine,auth-1,16,2,cedar,auth-2,
machine,reports,48 night,16 night,delta,,
machine,web-2,16,8 evening,delta,web-1,
machine,search,48,8 evening,ember,,
machine,wiki,24,2 office,ember,,
machine,builds,48 office,12 office,flint,,
machine,auth-2,16,2,flint,auth-1,
machine,archive,16,8 night,grove,,
machine,files,16,4 office,grove,,
