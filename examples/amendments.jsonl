{"type":"tender","id":"T-1","version":2,"title":"Repaint the Conwy bridge","description":"Strip and repaint the steelwork.","categories":["works/roads/bridges"],"regions":["uk/wales/conwy"],"value":250000,"deadline":"2031-06-01T12:00:00Z"}
{"type":"tender","id":"T-2","version":2,"status":"canceled","title":"Remove asbestos from a school","categories":["works/buildings"],"regions":["uk/wales/cardiff"],"value":300000,"deadline":"2031-04-01T12:00:00Z"}
