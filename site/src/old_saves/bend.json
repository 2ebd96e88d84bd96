{"name":"New Town","land":{"paved":[{"x":10,"y":5},{"x":11,"y":5},{"x":12,"y":5},{"x":13,"y":5},{"x":14,"y":5},{"x":14,"y":6},{"x":14,"y":7},{"x":14,"y":8},{"x":14,"y":9}],"roads":[{"from":{"x":10,"y":5},"to":{"x":11,"y":5}},{"from":{"x":11,"y":5},"to":{"x":12,"y":5}},{"from":{"x":12,"y":5},"to":{"x":13,"y":5}},{"from":{"x":13,"y":5},"to":{"x":14,"y":5}},{"from":{"x":14,"y":5},"to":{"x":14,"y":6}},{"from":{"x":14,"y":6},"to":{"x":14,"y":7}},{"from":{"x":14,"y":7},"to":{"x":14,"y":8}},{"from":{"x":14,"y":8},"to":{"x":14,"y":9}}],"pieces":[[{"x":10,"y":4},"house"],[{"x":11,"y":4},"house"],[{"x":12,"y":4},"house"],[{"x":13,"y":4},"house"],[{"x":14,"y":4},"house"],[{"x":15,"y":4},"house"],[{"x":15,"y":5},"house"],[{"x":15,"y":6},"house"],[{"x":15,"y":7},"house"],[{"x":15,"y":8},"house"],[{"x":15,"y":9},"house"]]},"streets":[{"id":1,"name":{"text":"Lovelace Terrace","origin":{"surveyed":["Lovelace","worthy","terrace"]}},"layout":{"route":[{"from":{"x":10,"y":5},"to":{"x":11,"y":5}},{"from":{"x":11,"y":5},"to":{"x":12,"y":5}},{"from":{"x":12,"y":5},"to":{"x":13,"y":5}},{"from":{"x":13,"y":5},"to":{"x":14,"y":5}},{"from":{"x":14,"y":5},"to":{"x":14,"y":6}},{"from":{"x":14,"y":6},"to":{"x":14,"y":7}},{"from":{"x":14,"y":7},"to":{"x":14,"y":8}},{"from":{"x":14,"y":8},"to":{"x":14,"y":9}}],"homes":[{"plot":{"x":10,"y":4},"frontage":{"from":{"x":10,"y":5},"to":{"x":11,"y":5}},"number":{"value":1,"suffix":0}},{"plot":{"x":11,"y":4},"frontage":{"from":{"x":10,"y":5},"to":{"x":11,"y":5}},"number":{"value":3,"suffix":0}},{"plot":{"x":12,"y":4},"frontage":{"from":{"x":11,"y":5},"to":{"x":12,"y":5}},"number":{"value":5,"suffix":0}},{"plot":{"x":13,"y":4},"frontage":{"from":{"x":12,"y":5},"to":{"x":13,"y":5}},"number":{"value":7,"suffix":0}},{"plot":{"x":14,"y":4},"frontage":{"from":{"x":13,"y":5},"to":{"x":14,"y":5}},"number":{"value":9,"suffix":0}},{"plot":{"x":15,"y":5},"frontage":{"from":{"x":14,"y":5},"to":{"x":14,"y":6}},"number":{"value":11,"suffix":0}},{"plot":{"x":15,"y":6},"frontage":{"from":{"x":14,"y":5},"to":{"x":14,"y":6}},"number":{"value":13,"suffix":0}},{"plot":{"x":15,"y":7},"frontage":{"from":{"x":14,"y":6},"to":{"x":14,"y":7}},"number":{"value":15,"suffix":0}},{"plot":{"x":15,"y":8},"frontage":{"from":{"x":14,"y":7},"to":{"x":14,"y":8}},"number":{"value":17,"suffix":0}},{"plot":{"x":15,"y":9},"frontage":{"from":{"x":14,"y":8},"to":{"x":14,"y":9}},"number":{"value":19,"suffix":0}}]}}],"notices":[{"day":1,"street":1,"event":{"opened":{"text":"Lovelace Road","origin":{"surveyed":["Lovelace","worthy","road"]}}}},{"day":2,"street":1,"event":{"renamed":["Lovelace Road",{"text":"Lovelace Terrace","origin":{"surveyed":["Lovelace","worthy","terrace"]}}]}}],"day":2,"next_id":2}
