{"name":"a","segments":[{"from":{"x":0,"y":0},"to":{"x":3,"y":1}}]}
true
