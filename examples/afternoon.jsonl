{"action":"announce","number":"SG-2/27","text":"Container adrift.","area":{"point":"01-09.00N 103-42.00E"}}
{"action":"amend","number":"SG-1/27","revision":1,"text":"Isolated danger buoy missing.","area":{"point":"01-11.20N 103-40.55E"}}
{"action":"announce","number":"SG-3/27","text":"Wreck, least depth 9 m.","area":{"point":"01-17.45N 104-08.10E"}}
{"action":"cancel","number":"SG-5/27"}
