{"stet_version":3,"day":1,"reading":{"place":"classroom","cast":{"hero":"olia","friend":"emma"},"puzzle":{"opening":[{"frame":{"before":"Olia and Emma are in the ","after":"."},"topic":{"place":"classroom"}},{"frame":{"before":"Olia finds ","after":" under her desk."},"topic":{"filled":["an",{"noun":"pen","adjective":"old"}]}},{"frame":{"before":"Olia lends ","after":" to Emma."},"topic":{"filled":["the",{"noun":"pen"}]}},{"frame":{"before":"Olia closes ","after":"."},"topic":{"filled":["the",{"noun":"door"}]}},{"frame":{"before":"Emma tells a story about ","after":"."},"topic":{"one":{"noun":"robot","in_plural":true}}},{"frame":{"before":"Olia draws ","after":"."},"topic":{"filled":["the",{"noun":"robot","in_plural":true}]}},{"frame":{"before":"Olia cuts ","after":" out of paper."},"topic":{"filled":["the",{"noun":"robot","in_plural":true}]}},{"frame":{"before":"Olia holds up ","after":"."},"topic":{"filled":["a",{"noun":"coin","adjective":"european"}]}},{"frame":{"before":"Olia finds ","after":" behind a cupboard."},"topic":{"filled":["nothing",{"noun":"money"}]}},{"frame":{"before":"Emma brings ","after":" to school."},"topic":{"one":{"noun":"dictionary","in_plural":true}}}],"gap":{"stet_version":2,"frame":{"before":"Olia opens ","after":"."},"phrase":{"noun":"dictionary"},"takes_part":false,"lead_in":{"before":"Emma brings ","after":" to school."},"stand_in":{"noun":"atlas"}}},"to_come":[],"verdicts":["right","right","right","miss","right","right","right"]},"revisit":{"contrast":{"told":{"opening":[{"frame":{"before":"Olia and Emma are in the ","after":"."},"topic":{"place":"classroom"}},{"frame":{"before":"Emma tells a story about ","after":"."},"topic":{"one":{"noun":"robot","in_plural":true}}}],"gap":{"stet_version":2,"frame":{"before":"Olia draws ","after":"."},"phrase":{"noun":"robot","in_plural":true},"takes_part":false,"lead_in":{"before":"Emma tells a story about ","after":"."},"stand_in":{"noun":"elephant","in_plural":true}}},"retold":{"opening":[{"frame":{"before":"Olia and Emma are in the ","after":"."},"topic":{"place":"classroom"}},{"frame":{"before":"Emma tells a story about ","after":"."},"topic":{"one":{"noun":"elephant","in_plural":true}}}],"gap":{"stet_version":2,"frame":{"before":"Olia draws ","after":"."},"phrase":{"noun":"robot","in_plural":true},"takes_part":false,"lead_in":{"before":"Emma tells a story about ","after":"."},"stand_in":{"noun":"elephant","in_plural":true}}}},"starts_retold":true,"first_answer":"nothing"},"revisits_since_story":1,"new_misses_since_story":1,"deck":{"stet_version":2,"cards":[{"contrast":{"told":{"opening":[{"frame":{"before":"Olia and Emma are in the ","after":"."},"topic":{"place":"classroom"}},{"frame":{"before":"Emma tells a story about ","after":"."},"topic":{"one":{"noun":"robot","in_plural":true}}}],"gap":{"stet_version":2,"frame":{"before":"Olia draws ","after":"."},"phrase":{"noun":"robot","in_plural":true},"takes_part":false,"lead_in":{"before":"Emma tells a story about ","after":"."},"stand_in":{"noun":"elephant","in_plural":true}}},"retold":{"opening":[{"frame":{"before":"Olia and Emma are in the ","after":"."},"topic":{"place":"classroom"}},{"frame":{"before":"Emma tells a story about ","after":"."},"topic":{"one":{"noun":"elephant","in_plural":true}}}],"gap":{"stet_version":2,"frame":{"before":"Olia draws ","after":"."},"phrase":{"noun":"robot","in_plural":true},"takes_part":false,"lead_in":{"before":"Emma tells a story about ","after":"."},"stand_in":{"noun":"elephant","in_plural":true}}}},"due":8,"has_passed_once":false,"is_new_miss":true}],"learned":0},"phase":"choosing","scores":{"meaning":{"right":8,"tried":9},"sound":{"right":3,"tried":3}},"causes":{"noun":0,"situation":0,"slip":1},"focus":"anything"}
