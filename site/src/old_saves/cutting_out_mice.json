{"stet_version":3,"day":1,"reading":{"place":"classroom","cast":{"hero":"olia","friend":"emma"},"puzzle":{"opening":[{"frame":{"before":"Olia and Emma are in the ","after":"."},"topic":{"place":"classroom"}},{"frame":{"before":"Olia opens ","after":"."},"topic":{"filled":["a",{"noun":"book","adjective":"ukrainian"}]}},{"frame":{"before":"Olia draws ","after":"."},"topic":{"filled":["nothing",{"noun":"mouse","in_plural":true}]}}],"gap":{"stet_version":2,"frame":{"before":"Olia cuts ","after":" out of paper."},"phrase":{"noun":"mouse","in_plural":true},"takes_part":false,"lead_in":{"before":"Olia draws ","after":"."},"stand_in":{"noun":"elephant","in_plural":true}}},"to_come":[{"lines":[],"gap":{"stet_version":2,"frame":{"before":"Olia says hello to ","after":"."},"phrase":{"noun":"teacher"},"takes_part":false,"lead_in":{"before":"Olia is at a meeting with ","after":"."}}},{"lines":[],"gap":{"stet_version":2,"frame":{"before":"Olia finds ","after":" under her desk."},"phrase":{"noun":"pencil"},"takes_part":false,"lead_in":{"before":"Olia loses ","after":"."},"stand_in":{"noun":"ruler"}}},{"lines":[],"gap":{"stet_version":2,"frame":{"before":"Olia lends ","after":" to Emma."},"phrase":{"noun":"pencil"},"takes_part":false,"lead_in":{"before":"Olia finds ","after":" under her desk."},"stand_in":{"noun":"ruler"}}},{"lines":[{"frame":{"before":"Emma is sad about losing ","after":"."},"topic":{"one":{"noun":"homework"}}}],"gap":{"stet_version":2,"frame":{"before":"Olia finds ","after":" behind a cupboard."},"phrase":{"noun":"homework"},"takes_part":false,"lead_in":{"before":"Emma is sad about losing ","after":"."},"stand_in":{"noun":"money"}}},{"lines":[],"gap":{"stet_version":2,"frame":{"before":"Olia puts ","after":" on her desk."},"phrase":{"noun":"cardboard"},"takes_part":false,"lead_in":{"before":"Emma hands Olia ","after":"."},"stand_in":{"noun":"wool"}}}],"verdicts":["right","right"]},"revisits_since_story":0,"new_misses_since_story":0,"deck":{"stet_version":2,"cards":[],"learned":0},"phase":"choosing","scores":{"meaning":{"right":2,"tried":2},"sound":{"right":1,"tried":1}},"causes":{"noun":0,"situation":0,"slip":0},"focus":"anything"}
