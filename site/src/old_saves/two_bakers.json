{"name":"New Town","land":{"paved":[{"x":2,"y":5},{"x":3,"y":5},{"x":4,"y":5},{"x":5,"y":5},{"x":6,"y":5},{"x":7,"y":5},{"x":8,"y":5},{"x":9,"y":5},{"x":10,"y":5},{"x":11,"y":5},{"x":12,"y":5},{"x":2,"y":10},{"x":3,"y":10},{"x":4,"y":10},{"x":5,"y":10},{"x":6,"y":10},{"x":7,"y":10},{"x":8,"y":10},{"x":9,"y":10},{"x":10,"y":10},{"x":11,"y":10},{"x":12,"y":10}],"roads":[{"from":{"x":2,"y":5},"to":{"x":3,"y":5}},{"from":{"x":3,"y":5},"to":{"x":4,"y":5}},{"from":{"x":4,"y":5},"to":{"x":5,"y":5}},{"from":{"x":5,"y":5},"to":{"x":6,"y":5}},{"from":{"x":6,"y":5},"to":{"x":7,"y":5}},{"from":{"x":7,"y":5},"to":{"x":8,"y":5}},{"from":{"x":8,"y":5},"to":{"x":9,"y":5}},{"from":{"x":9,"y":5},"to":{"x":10,"y":5}},{"from":{"x":10,"y":5},"to":{"x":11,"y":5}},{"from":{"x":11,"y":5},"to":{"x":12,"y":5}},{"from":{"x":2,"y":10},"to":{"x":3,"y":10}},{"from":{"x":3,"y":10},"to":{"x":4,"y":10}},{"from":{"x":4,"y":10},"to":{"x":5,"y":10}},{"from":{"x":5,"y":10},"to":{"x":6,"y":10}},{"from":{"x":6,"y":10},"to":{"x":7,"y":10}},{"from":{"x":7,"y":10},"to":{"x":8,"y":10}},{"from":{"x":8,"y":10},"to":{"x":9,"y":10}},{"from":{"x":9,"y":10},"to":{"x":10,"y":10}},{"from":{"x":10,"y":10},"to":{"x":11,"y":10}},{"from":{"x":11,"y":10},"to":{"x":12,"y":10}}],"pieces":[[{"x":2,"y":4},"house"],[{"x":2,"y":9},"house"]]},"streets":[{"id":1,"name":{"text":"Baker Street","origin":"chosen"},"layout":{"route":[{"from":{"x":2,"y":5},"to":{"x":3,"y":5}},{"from":{"x":3,"y":5},"to":{"x":4,"y":5}},{"from":{"x":4,"y":5},"to":{"x":5,"y":5}},{"from":{"x":5,"y":5},"to":{"x":6,"y":5}},{"from":{"x":6,"y":5},"to":{"x":7,"y":5}},{"from":{"x":7,"y":5},"to":{"x":8,"y":5}},{"from":{"x":8,"y":5},"to":{"x":9,"y":5}},{"from":{"x":9,"y":5},"to":{"x":10,"y":5}},{"from":{"x":10,"y":5},"to":{"x":11,"y":5}},{"from":{"x":11,"y":5},"to":{"x":12,"y":5}}],"homes":[{"plot":{"x":2,"y":4},"frontage":{"from":{"x":2,"y":5},"to":{"x":3,"y":5}},"number":{"value":1,"suffix":0}}]},"has_fixed_direction":false},{"id":2,"name":{"text":"Baker Street","origin":"chosen"},"layout":{"route":[{"from":{"x":2,"y":10},"to":{"x":3,"y":10}},{"from":{"x":3,"y":10},"to":{"x":4,"y":10}},{"from":{"x":4,"y":10},"to":{"x":5,"y":10}},{"from":{"x":5,"y":10},"to":{"x":6,"y":10}},{"from":{"x":6,"y":10},"to":{"x":7,"y":10}},{"from":{"x":7,"y":10},"to":{"x":8,"y":10}},{"from":{"x":8,"y":10},"to":{"x":9,"y":10}},{"from":{"x":9,"y":10},"to":{"x":10,"y":10}},{"from":{"x":10,"y":10},"to":{"x":11,"y":10}},{"from":{"x":11,"y":10},"to":{"x":12,"y":10}}],"homes":[{"plot":{"x":2,"y":9},"frontage":{"from":{"x":2,"y":10},"to":{"x":3,"y":10}},"number":{"value":1,"suffix":0}}]},"has_fixed_direction":false}],"notices":[{"day":1,"street":1,"event":{"opened":{"text":"Lovelace Road","origin":{"surveyed":["Lovelace","worthy","road"]}}}},{"day":2,"street":2,"event":{"opened":{"text":"Brunel Road","origin":{"surveyed":["Brunel","worthy","road"]}}}},{"day":5,"street":1,"event":{"renamed":["Lovelace Road",{"text":"Baker Street","origin":"chosen"}]}},{"day":6,"street":2,"event":{"renamed":["Brunel Road",{"text":"Baker Street","origin":"chosen"}]}}],"given_up":[[{"x":2,"y":4},{"1 Lovelace Road":5}],[{"x":2,"y":9},{"1 Brunel Road":6}]],"day":6,"next_id":3}
