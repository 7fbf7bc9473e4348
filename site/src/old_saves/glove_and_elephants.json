{"stet_version":3,"day":1,"reading":{"place":"canteen","cast":{"hero":"olia","friend":"amir"},"puzzle":{"opening":[{"frame":{"before":"It is lunchtime. Olia and Amir are in the ","after":"."},"topic":{"place":"canteen"}}],"gap":{"stet_version":2,"frame":{"before":"Olia cuts up ","after":"."},"phrase":{"noun":"egg","in_plural":true},"takes_part":false,"lead_in":{"before":"Amir brings ","after":" for lunch."},"stand_in":{"noun":"carrot","in_plural":true}}},"to_come":[{"lines":[],"gap":{"stet_version":2,"frame":{"before":"Olia puts ","after":" on Amir’s tray."},"phrase":{"noun":"biscuit","adjective":"ukrainian"},"takes_part":false,"lead_in":{"before":"Olia wins ","after":" in a quiz."},"stand_in":{"noun":"doughnut","adjective":"enormous"}}},{"lines":[],"gap":{"stet_version":2,"frame":{"before":"Olia puts ","after":" on her plate."},"phrase":{"noun":"pizza"},"takes_part":false,"lead_in":{"before":"A boy gives Olia ","after":"."},"stand_in":{"noun":"cake"}}},{"lines":[],"gap":{"stet_version":2,"frame":{"before":"Olia shares ","after":" with Amir."},"phrase":{"noun":"pizza"},"takes_part":true,"lead_in":{"before":"Olia puts ","after":" on her plate."},"stand_in":{"noun":"cake"}}},{"lines":[],"gap":{"stet_version":2,"frame":{"before":"Olia takes ","after":" out of her bag."},"phrase":{"noun":"orange","adjective":"huge"},"takes_part":false,"lead_in":{"before":"Olia brings ","after":" from home."},"stand_in":{"noun":"avocado"}}},{"lines":[],"gap":{"stet_version":2,"frame":{"before":"Olia looks at ","after":"."},"phrase":{"noun":"clock"},"takes_part":false,"lead_in":{"before":"Olia is in a little shop with ","after":"."}}},{"lines":[],"gap":{"stet_version":2,"frame":{"before":"Amir helps to peel ","after":"."},"phrase":{"noun":"orange"},"takes_part":false,"lead_in":{"before":"Olia takes ","after":" out of her bag."},"stand_in":{"noun":"avocado"}}},{"lines":[],"gap":{"stet_version":2,"frame":{"before":"Olia picks up ","after":"."},"phrase":{"noun":"fork"},"takes_part":false,"lead_in":{"before":"Amir drops ","after":"."},"stand_in":{"noun":"spoon"}}}],"verdicts":[]},"revisits_since_story":0,"new_misses_since_story":0,"deck":{"stet_version":2,"cards":[{"contrast":{"told":{"opening":[{"frame":{"before":"Olia and Emma are outside in the ","after":"."},"topic":{"place":"playground"}},{"frame":{"before":"Olia picks up ","after":"."},"topic":{"filled":["the",{"noun":"rubbish"}]}}],"gap":{"stet_version":2,"frame":{"before":"Emma puts ","after":" in a big bag."},"phrase":{"noun":"rubbish"},"takes_part":false,"lead_in":{"before":"Olia picks up ","after":"."},"stand_in":{"noun":"glove"}}},"retold":{"opening":[{"frame":{"before":"Olia picks up ","after":"."},"topic":{"one":{"noun":"glove"}}}],"gap":{"stet_version":2,"frame":{"before":"Emma puts ","after":" in a big bag."},"phrase":{"noun":"rubbish"},"takes_part":false,"lead_in":{"before":"Olia picks up ","after":"."},"stand_in":{"noun":"glove"}}}},"due":26,"has_passed_once":true,"is_new_miss":false},{"contrast":{"told":{"opening":[{"frame":{"before":"Olia and Emma are in the ","after":"."},"topic":{"place":"classroom"}},{"frame":{"before":"Olia draws ","after":"."},"topic":{"filled":["nothing",{"noun":"elephant","in_plural":true}]}}],"gap":{"stet_version":2,"frame":{"before":"Olia cuts ","after":" out of paper."},"phrase":{"noun":"elephant","in_plural":true},"takes_part":false,"lead_in":{"before":"Olia draws ","after":"."},"stand_in":{"noun":"mouse","in_plural":true}}},"retold":{"opening":[{"frame":{"before":"Olia and Emma are in the ","after":"."},"topic":{"place":"classroom"}},{"frame":{"before":"Olia draws ","after":"."},"topic":{"one":{"noun":"mouse","in_plural":true}}}],"gap":{"stet_version":2,"frame":{"before":"Olia cuts ","after":" out of paper."},"phrase":{"noun":"elephant","in_plural":true},"takes_part":false,"lead_in":{"before":"Olia draws ","after":"."},"stand_in":{"noun":"mouse","in_plural":true}}}},"due":17,"has_passed_once":false,"is_new_miss":true}],"learned":0},"phase":"choosing","scores":{"meaning":{"right":11,"tried":13},"sound":{"right":3,"tried":3}},"causes":{"noun":0,"situation":0,"slip":2},"focus":"anything"}
