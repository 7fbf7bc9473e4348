{"day":4,"reading":{"place":"playground","cast":{"hero":"danylo","friend":"sam"},"puzzle":{"opening":[{"frame":{"before":"Danylo and Sam are outside in the ","after":"."},"topic":{"place":"playground"}},{"frame":{"before":"Danylo puts ","after":" in his pocket."},"topic":{"filled":["nothing",{"noun":"popcorn"}]}},{"frame":{"before":"Later, Danylo shares ","after":" with Sam."},"topic":{"filled":["the",{"noun":"popcorn"}]}},{"frame":{"before":"Danylo colours in ","after":"."},"topic":{"filled":["a",{"noun":"unicorn"}]}},{"frame":{"before":"Danylo catches ","after":"."},"topic":{"filled":["an",{"noun":"frisbee","adjective":"orange"}]}},{"frame":{"before":"Danylo goes down ","after":"."},"topic":{"filled":["the",{"noun":"slide"}]}},{"frame":{"before":"Danylo points at ","after":"."},"topic":{"filled":["the",{"noun":"sun"}]}},{"frame":{"before":"Danylo lets ","after":" walk on his hand."},"topic":{"filled":["an",{"noun":"beetle","adjective":"unusual"}]}}],"gap":{"frame":{"before":"Danylo puts ","after":" on a leaf."},"phrase":{"noun":"beetle"},"takes_part":false,"lead_in":{"before":"Danylo lets ","after":" walk on his hand."},"stand_in":{"noun":"spider","adjective":"huge"}}},"to_come":[],"verdicts":["right","miss","right","right","right","right","right"]},"revisits_since_story":0,"deck":{"cards":[{"contrast":{"told":{"opening":[{"frame":{"before":"Danylo and Sam are outside in the ","after":"."},"topic":{"place":"playground"}},{"frame":{"before":"Danylo puts ","after":" in his pocket."},"topic":{"filled":["nothing",{"noun":"popcorn"}]}}],"gap":{"frame":{"before":"Later, Danylo shares ","after":" with Sam."},"phrase":{"noun":"popcorn"},"takes_part":false,"lead_in":{"before":"Danylo puts ","after":" in his pocket."},"stand_in":{"noun":"chocolate"}}},"retold":{"opening":[{"frame":{"before":"Danylo and Sam are outside in the ","after":"."},"topic":{"place":"playground"}},{"frame":{"before":"Danylo puts ","after":" in his pocket."},"topic":{"one":{"noun":"chocolate"}}}],"gap":{"frame":{"before":"Later, Danylo shares ","after":" with Sam."},"phrase":{"noun":"popcorn"},"takes_part":false,"lead_in":{"before":"Danylo puts ","after":" in his pocket."},"stand_in":{"noun":"chocolate"}}}},"due":164,"has_passed_once":false}],"learned":0},"phase":{"story_over":"the"},"scores":{"meaning":{"right":165,"tried":166},"sound":{"right":60,"tried":60}},"causes":{"noun":0,"situation":0,"slip":1},"focus":"anything"}
