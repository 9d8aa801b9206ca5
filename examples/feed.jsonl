{"type":"interest","supplier":"ann@example.com","name":"roads","categories":["works/roads"],"regions":["uk"],"max_value":100000}
{"type":"interest","supplier":"bo@example.com","name":"clean jobs","categories":["works"],"excluded_words":["asbestos"]}
{"type":"interest","supplier":"cy@example.com","name":"large jobs","regions":["uk/wales"],"min_value":200000}
{"type":"tender","id":"T-1","version":1,"title":"Repaint the Conwy bridge","description":"Strip and repaint the steelwork.","categories":["works/roads/bridges"],"regions":["uk/wales/conwy"],"value":80000,"deadline":"2031-05-01T12:00:00Z"}
{"type":"tender","id":"T-2","version":1,"title":"Remove asbestos from a school","categories":["works/buildings"],"regions":["uk/wales/cardiff"],"value":300000,"deadline":"2031-04-01T12:00:00Z"}
