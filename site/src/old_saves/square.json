{"name":"New Town","land":{"paved":[{"x":3,"y":3},{"x":4,"y":3},{"x":5,"y":3},{"x":6,"y":3},{"x":7,"y":3},{"x":7,"y":4},{"x":7,"y":5},{"x":7,"y":6},{"x":7,"y":7},{"x":6,"y":7},{"x":5,"y":7},{"x":4,"y":7},{"x":3,"y":7},{"x":3,"y":6},{"x":3,"y":5},{"x":3,"y":4}],"roads":[{"from":{"x":3,"y":3},"to":{"x":4,"y":3}},{"from":{"x":4,"y":3},"to":{"x":5,"y":3}},{"from":{"x":5,"y":3},"to":{"x":6,"y":3}},{"from":{"x":6,"y":3},"to":{"x":7,"y":3}},{"from":{"x":7,"y":3},"to":{"x":7,"y":4}},{"from":{"x":7,"y":4},"to":{"x":7,"y":5}},{"from":{"x":7,"y":5},"to":{"x":7,"y":6}},{"from":{"x":7,"y":6},"to":{"x":7,"y":7}},{"from":{"x":7,"y":7},"to":{"x":6,"y":7}},{"from":{"x":6,"y":7},"to":{"x":5,"y":7}},{"from":{"x":5,"y":7},"to":{"x":4,"y":7}},{"from":{"x":4,"y":7},"to":{"x":3,"y":7}},{"from":{"x":3,"y":7},"to":{"x":3,"y":6}},{"from":{"x":3,"y":6},"to":{"x":3,"y":5}},{"from":{"x":3,"y":5},"to":{"x":3,"y":4}},{"from":{"x":3,"y":4},"to":{"x":3,"y":3}}],"pieces":[[{"x":3,"y":2},"house"],[{"x":4,"y":2},"house"],[{"x":6,"y":2},"house"],[{"x":7,"y":2},"house"],[{"x":8,"y":2},"house"],[{"x":8,"y":3},"house"],[{"x":8,"y":4},"house"],[{"x":8,"y":5},"house"],[{"x":8,"y":6},"house"],[{"x":8,"y":7},"house"],[{"x":8,"y":8},"house"],[{"x":7,"y":8},"house"],[{"x":6,"y":8},"house"],[{"x":5,"y":8},"house"],[{"x":4,"y":8},"house"],[{"x":3,"y":8},"house"],[{"x":2,"y":8},"house"],[{"x":2,"y":7},"house"]]},"streets":[{"id":1,"name":{"text":"Lovelace Square","origin":{"surveyed":["Lovelace","worthy","square"]}},"layout":{"route":[{"from":{"x":4,"y":3},"to":{"x":5,"y":3}},{"from":{"x":5,"y":3},"to":{"x":6,"y":3}},{"from":{"x":6,"y":3},"to":{"x":7,"y":3}},{"from":{"x":7,"y":3},"to":{"x":7,"y":4}},{"from":{"x":7,"y":4},"to":{"x":7,"y":5}},{"from":{"x":7,"y":5},"to":{"x":7,"y":6}},{"from":{"x":7,"y":6},"to":{"x":7,"y":7}},{"from":{"x":7,"y":7},"to":{"x":6,"y":7}},{"from":{"x":6,"y":7},"to":{"x":5,"y":7}},{"from":{"x":5,"y":7},"to":{"x":4,"y":7}},{"from":{"x":4,"y":7},"to":{"x":3,"y":7}},{"from":{"x":3,"y":7},"to":{"x":3,"y":6}},{"from":{"x":3,"y":6},"to":{"x":3,"y":5}},{"from":{"x":3,"y":5},"to":{"x":3,"y":4}},{"from":{"x":3,"y":4},"to":{"x":3,"y":3}},{"from":{"x":3,"y":3},"to":{"x":4,"y":3}}],"homes":[{"plot":{"x":3,"y":2},"frontage":{"from":{"x":3,"y":3},"to":{"x":4,"y":3}},"number":{"value":31,"suffix":0}},{"plot":{"x":4,"y":2},"frontage":{"from":{"x":3,"y":3},"to":{"x":4,"y":3}},"number":{"value":33,"suffix":0}},{"plot":{"x":6,"y":2},"frontage":{"from":{"x":5,"y":3},"to":{"x":6,"y":3}},"number":{"value":5,"suffix":0}},{"plot":{"x":7,"y":2},"frontage":{"from":{"x":6,"y":3},"to":{"x":7,"y":3}},"number":{"value":7,"suffix":0}},{"plot":{"x":8,"y":3},"frontage":{"from":{"x":7,"y":3},"to":{"x":7,"y":4}},"number":{"value":9,"suffix":0}},{"plot":{"x":8,"y":4},"frontage":{"from":{"x":7,"y":3},"to":{"x":7,"y":4}},"number":{"value":11,"suffix":0}},{"plot":{"x":8,"y":5},"frontage":{"from":{"x":7,"y":4},"to":{"x":7,"y":5}},"number":{"value":13,"suffix":0}},{"plot":{"x":8,"y":6},"frontage":{"from":{"x":7,"y":5},"to":{"x":7,"y":6}},"number":{"value":15,"suffix":0}},{"plot":{"x":8,"y":7},"frontage":{"from":{"x":7,"y":6},"to":{"x":7,"y":7}},"number":{"value":17,"suffix":0}},{"plot":{"x":7,"y":8},"frontage":{"from":{"x":7,"y":7},"to":{"x":6,"y":7}},"number":{"value":19,"suffix":0}},{"plot":{"x":6,"y":8},"frontage":{"from":{"x":7,"y":7},"to":{"x":6,"y":7}},"number":{"value":21,"suffix":0}},{"plot":{"x":5,"y":8},"frontage":{"from":{"x":6,"y":7},"to":{"x":5,"y":7}},"number":{"value":23,"suffix":0}},{"plot":{"x":4,"y":8},"frontage":{"from":{"x":5,"y":7},"to":{"x":4,"y":7}},"number":{"value":25,"suffix":0}},{"plot":{"x":3,"y":8},"frontage":{"from":{"x":4,"y":7},"to":{"x":3,"y":7}},"number":{"value":27,"suffix":0}},{"plot":{"x":2,"y":7},"frontage":{"from":{"x":3,"y":7},"to":{"x":3,"y":6}},"number":{"value":29,"suffix":0}}]}}],"notices":[{"day":1,"street":1,"event":{"opened":{"text":"Lovelace Square","origin":{"surveyed":["Lovelace","worthy","square"]}}}}],"day":3,"next_id":2}
