{"name":"New Town","land":{"paved":[{"x":1,"y":5},{"x":2,"y":5},{"x":3,"y":5},{"x":4,"y":5},{"x":5,"y":5},{"x":6,"y":5},{"x":7,"y":5},{"x":8,"y":5},{"x":12,"y":5},{"x":13,"y":5},{"x":14,"y":5},{"x":15,"y":5},{"x":16,"y":5},{"x":17,"y":5},{"x":18,"y":5},{"x":19,"y":5},{"x":20,"y":5},{"x":9,"y":5},{"x":10,"y":5},{"x":11,"y":5}],"roads":[{"from":{"x":1,"y":5},"to":{"x":2,"y":5}},{"from":{"x":2,"y":5},"to":{"x":3,"y":5}},{"from":{"x":3,"y":5},"to":{"x":4,"y":5}},{"from":{"x":4,"y":5},"to":{"x":5,"y":5}},{"from":{"x":5,"y":5},"to":{"x":6,"y":5}},{"from":{"x":6,"y":5},"to":{"x":7,"y":5}},{"from":{"x":7,"y":5},"to":{"x":8,"y":5}},{"from":{"x":12,"y":5},"to":{"x":13,"y":5}},{"from":{"x":13,"y":5},"to":{"x":14,"y":5}},{"from":{"x":14,"y":5},"to":{"x":15,"y":5}},{"from":{"x":15,"y":5},"to":{"x":16,"y":5}},{"from":{"x":16,"y":5},"to":{"x":17,"y":5}},{"from":{"x":17,"y":5},"to":{"x":18,"y":5}},{"from":{"x":18,"y":5},"to":{"x":19,"y":5}},{"from":{"x":19,"y":5},"to":{"x":20,"y":5}},{"from":{"x":8,"y":5},"to":{"x":9,"y":5}},{"from":{"x":9,"y":5},"to":{"x":10,"y":5}},{"from":{"x":10,"y":5},"to":{"x":11,"y":5}},{"from":{"x":11,"y":5},"to":{"x":12,"y":5}}],"pieces":[[{"x":16,"y":4},{"landmark":"mill"}]]},"streets":[{"id":1,"name":{"text":"Mill Road","origin":{"surveyed":["Mill",{"landmark":"mill"},"road"]}},"layout":{"route":[{"from":{"x":1,"y":5},"to":{"x":2,"y":5}},{"from":{"x":2,"y":5},"to":{"x":3,"y":5}},{"from":{"x":3,"y":5},"to":{"x":4,"y":5}},{"from":{"x":4,"y":5},"to":{"x":5,"y":5}},{"from":{"x":5,"y":5},"to":{"x":6,"y":5}},{"from":{"x":6,"y":5},"to":{"x":7,"y":5}},{"from":{"x":7,"y":5},"to":{"x":8,"y":5}},{"from":{"x":8,"y":5},"to":{"x":9,"y":5}},{"from":{"x":9,"y":5},"to":{"x":10,"y":5}},{"from":{"x":10,"y":5},"to":{"x":11,"y":5}},{"from":{"x":11,"y":5},"to":{"x":12,"y":5}},{"from":{"x":12,"y":5},"to":{"x":13,"y":5}},{"from":{"x":13,"y":5},"to":{"x":14,"y":5}},{"from":{"x":14,"y":5},"to":{"x":15,"y":5}},{"from":{"x":15,"y":5},"to":{"x":16,"y":5}},{"from":{"x":16,"y":5},"to":{"x":17,"y":5}},{"from":{"x":17,"y":5},"to":{"x":18,"y":5}},{"from":{"x":18,"y":5},"to":{"x":19,"y":5}},{"from":{"x":19,"y":5},"to":{"x":20,"y":5}}],"homes":[]}}],"notices":[{"day":1,"street":1,"event":{"opened":{"text":"Lovelace Road","origin":{"surveyed":["Lovelace","worthy","road"]}}}},{"day":2,"street":2,"event":{"opened":{"text":"Brunel Road","origin":{"surveyed":["Brunel","worthy","road"]}}}},{"day":3,"street":2,"event":{"renamed":["Brunel Road",{"text":"Mill Road","origin":{"surveyed":["Mill",{"landmark":"mill"},"road"]}}]}},{"day":4,"street":1,"event":{"merged":["Lovelace Road","Mill Road"]}}],"day":4,"next_id":3}
