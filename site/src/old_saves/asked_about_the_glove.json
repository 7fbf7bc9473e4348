{"stet_version":3,"day":1,"reading":{"place":"playground","cast":{"hero":"olia","friend":"emma"},"puzzle":{"opening":[{"frame":{"before":"Olia and Emma are outside in the ","after":"."},"topic":{"place":"playground"}},{"frame":{"before":"Olia picks up ","after":"."},"topic":{"filled":["the",{"noun":"rubbish"}]}},{"frame":{"before":"Emma puts ","after":" in a big bag."},"topic":{"filled":["the",{"noun":"rubbish"}]}},{"frame":{"before":"Emma throws ","after":"."},"topic":{"three":"ball"}},{"frame":{"before":"Olia catches ","after":"."},"topic":{"filled":["a",{"noun":"ball"}]}},{"frame":{"before":"Olia lets ","after":" walk on her hand."},"topic":{"filled":["a",{"noun":"snail"}]}},{"frame":{"before":"Olia goes down ","after":"."},"topic":{"filled":["the",{"noun":"slide"}]}},{"frame":{"before":"Olia points at ","after":"."},"topic":{"filled":["the",{"noun":"sun"}]}},{"frame":{"before":"Olia puts ","after":" on a leaf."},"topic":{"filled":["the",{"noun":"snail"}]}},{"frame":{"before":"Olia puts ","after":" in her pocket."},"topic":{"filled":["nothing",{"noun":"sweet","in_plural":true}]}}],"gap":{"stet_version":2,"frame":{"before":"Olia colours in ","after":"."},"phrase":{"noun":"ufo"},"takes_part":false,"lead_in":{"before":"Emma draws ","after":" with chalk."},"stand_in":{"noun":"elephant"}}},"to_come":[],"verdicts":["right","miss","right","right","right","right","right","right"]},"revisit":{"contrast":{"told":{"opening":[{"frame":{"before":"Olia and Emma are outside in the ","after":"."},"topic":{"place":"playground"}},{"frame":{"before":"Olia picks up ","after":"."},"topic":{"filled":["the",{"noun":"rubbish"}]}}],"gap":{"stet_version":2,"frame":{"before":"Emma puts ","after":" in a big bag."},"phrase":{"noun":"rubbish"},"takes_part":false,"lead_in":{"before":"Olia picks up ","after":"."},"stand_in":{"noun":"glove"}}},"retold":{"opening":[{"frame":{"before":"Olia picks up ","after":"."},"topic":{"one":{"noun":"glove"}}}],"gap":{"stet_version":2,"frame":{"before":"Emma puts ","after":" in a big bag."},"phrase":{"noun":"rubbish"},"takes_part":false,"lead_in":{"before":"Olia picks up ","after":"."},"stand_in":{"noun":"glove"}}}},"starts_retold":false,"first_answer":"the"},"revisits_since_story":1,"new_misses_since_story":1,"deck":{"stet_version":2,"cards":[{"contrast":{"told":{"opening":[{"frame":{"before":"Olia and Emma are outside in the ","after":"."},"topic":{"place":"playground"}},{"frame":{"before":"Olia picks up ","after":"."},"topic":{"filled":["the",{"noun":"rubbish"}]}}],"gap":{"stet_version":2,"frame":{"before":"Emma puts ","after":" in a big bag."},"phrase":{"noun":"rubbish"},"takes_part":false,"lead_in":{"before":"Olia picks up ","after":"."},"stand_in":{"noun":"glove"}}},"retold":{"opening":[{"frame":{"before":"Olia picks up ","after":"."},"topic":{"one":{"noun":"glove"}}}],"gap":{"stet_version":2,"frame":{"before":"Emma puts ","after":" in a big bag."},"phrase":{"noun":"rubbish"},"takes_part":false,"lead_in":{"before":"Olia picks up ","after":"."},"stand_in":{"noun":"glove"}}}},"due":15,"has_passed_once":false,"is_new_miss":false}],"learned":0},"phase":{"questioned":"the"},"scores":{"meaning":{"right":9,"tried":11},"sound":{"right":3,"tried":3}},"causes":{"noun":0,"situation":0,"slip":1},"focus":"anything"}
