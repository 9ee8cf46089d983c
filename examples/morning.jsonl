{"action":"announce","number":"SG-1/27","text":"Isolated danger buoy unlit.","area":{"point":"01-11.20N 103-40.55E"}}
{"action":"cancel","number":"SG-2/27"}
{"action":"announce","number":"SG-5/27","text":"Cable works until 20 Jan. Wide berth requested.","area":{"polygon":["01-13N 103-50E","01-14N 103-56E","01-15N 103-50E"]}}
