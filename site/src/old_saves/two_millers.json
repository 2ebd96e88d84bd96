{"name":"New Town","land":{"paved":[{"x":2,"y":5},{"x":3,"y":5},{"x":4,"y":5},{"x":5,"y":5},{"x":6,"y":5},{"x":7,"y":5},{"x":8,"y":5},{"x":9,"y":5},{"x":10,"y":5},{"x":11,"y":5},{"x":12,"y":5},{"x":2,"y":9},{"x":3,"y":9},{"x":4,"y":9},{"x":5,"y":9},{"x":6,"y":9},{"x":7,"y":9},{"x":8,"y":9},{"x":9,"y":9},{"x":10,"y":9},{"x":11,"y":9},{"x":12,"y":9}],"roads":[{"from":{"x":2,"y":5},"to":{"x":3,"y":5}},{"from":{"x":3,"y":5},"to":{"x":4,"y":5}},{"from":{"x":4,"y":5},"to":{"x":5,"y":5}},{"from":{"x":5,"y":5},"to":{"x":6,"y":5}},{"from":{"x":6,"y":5},"to":{"x":7,"y":5}},{"from":{"x":7,"y":5},"to":{"x":8,"y":5}},{"from":{"x":8,"y":5},"to":{"x":9,"y":5}},{"from":{"x":9,"y":5},"to":{"x":10,"y":5}},{"from":{"x":10,"y":5},"to":{"x":11,"y":5}},{"from":{"x":11,"y":5},"to":{"x":12,"y":5}},{"from":{"x":2,"y":9},"to":{"x":3,"y":9}},{"from":{"x":3,"y":9},"to":{"x":4,"y":9}},{"from":{"x":4,"y":9},"to":{"x":5,"y":9}},{"from":{"x":5,"y":9},"to":{"x":6,"y":9}},{"from":{"x":6,"y":9},"to":{"x":7,"y":9}},{"from":{"x":7,"y":9},"to":{"x":8,"y":9}},{"from":{"x":8,"y":9},"to":{"x":9,"y":9}},{"from":{"x":9,"y":9},"to":{"x":10,"y":9}},{"from":{"x":10,"y":9},"to":{"x":11,"y":9}},{"from":{"x":11,"y":9},"to":{"x":12,"y":9}}],"pieces":[[{"x":7,"y":7},{"landmark":"mill"}],[{"x":2,"y":10},"house"],[{"x":2,"y":6},"house"]]},"streets":[{"id":1,"name":{"text":"Miller’s Road","origin":"chosen"},"layout":{"route":[{"from":{"x":2,"y":5},"to":{"x":3,"y":5}},{"from":{"x":3,"y":5},"to":{"x":4,"y":5}},{"from":{"x":4,"y":5},"to":{"x":5,"y":5}},{"from":{"x":5,"y":5},"to":{"x":6,"y":5}},{"from":{"x":6,"y":5},"to":{"x":7,"y":5}},{"from":{"x":7,"y":5},"to":{"x":8,"y":5}},{"from":{"x":8,"y":5},"to":{"x":9,"y":5}},{"from":{"x":9,"y":5},"to":{"x":10,"y":5}},{"from":{"x":10,"y":5},"to":{"x":11,"y":5}},{"from":{"x":11,"y":5},"to":{"x":12,"y":5}}],"homes":[{"plot":{"x":2,"y":6},"frontage":{"from":{"x":2,"y":5},"to":{"x":3,"y":5}},"number":{"value":2,"suffix":0}}]},"has_fixed_direction":false},{"id":2,"name":{"text":"Miller's Road","origin":{"surveyed":["Miller's",{"landmark":"mill"},"road"]}},"layout":{"route":[{"from":{"x":2,"y":9},"to":{"x":3,"y":9}},{"from":{"x":3,"y":9},"to":{"x":4,"y":9}},{"from":{"x":4,"y":9},"to":{"x":5,"y":9}},{"from":{"x":5,"y":9},"to":{"x":6,"y":9}},{"from":{"x":6,"y":9},"to":{"x":7,"y":9}},{"from":{"x":7,"y":9},"to":{"x":8,"y":9}},{"from":{"x":8,"y":9},"to":{"x":9,"y":9}},{"from":{"x":9,"y":9},"to":{"x":10,"y":9}},{"from":{"x":10,"y":9},"to":{"x":11,"y":9}},{"from":{"x":11,"y":9},"to":{"x":12,"y":9}}],"homes":[{"plot":{"x":2,"y":10},"frontage":{"from":{"x":2,"y":9},"to":{"x":3,"y":9}},"number":{"value":2,"suffix":0}}]},"has_fixed_direction":false}],"notices":[{"day":2,"street":1,"event":{"opened":{"text":"Mill Road","origin":{"surveyed":["Mill",{"landmark":"mill"},"road"]}}}},{"day":3,"street":2,"event":{"opened":{"text":"Miller's Road","origin":{"surveyed":["Miller's",{"landmark":"mill"},"road"]}}}},{"day":6,"street":1,"event":{"renamed":["Mill Road",{"text":"Miller’s Road","origin":"chosen"}]}}],"given_up":[[{"x":2,"y":6},{"2 Mill Road":6}]],"day":6,"next_id":3}
