{"stet_version":2,"day":1,"reading":{"place":"street","cast":{"hero":"olia","friend":"emma"},"puzzle":{"opening":[{"frame":{"before":"Olia and Emma are walking down the ","after":"."},"topic":{"place":"street"}},{"frame":{"before":"Olia picks up ","after":"."},"topic":{"filled":["an",{"noun":"mp3_player"}]}},{"frame":{"before":"Olia points at ","after":"."},"topic":{"filled":["the",{"noun":"sun"}]}},{"frame":{"before":"Olia sees ","after":" behind a fence."},"topic":{"filled":["a",{"noun":"dog","adjective":"huge"}]}},{"frame":{"before":"Emma takes a photo of ","after":"."},"topic":{"filled":["the",{"noun":"dog"}]}},{"frame":{"before":"Olia finds ","after":" under a bench."},"topic":{"filled":["nothing",{"noun":"jewellery"}]}},{"frame":{"before":"Olia hands ","after":" to a police officer."},"topic":{"filled":["the",{"noun":"jewellery"}]}},{"frame":{"before":"Olia waves at ","after":"."},"topic":{"filled":["a",{"noun":"taxi","adjective":"yellow"}]}}],"gap":{"stet_version":2,"frame":{"before":"Olia runs for ","after":"."},"phrase":{"noun":"bus"},"takes_part":false,"lead_in":{"before":"Emma points at ","after":"."}}},"to_come":[],"verdicts":["right","right","right","right","right","right","right"]},"revisit":{"contrast":{"told":{"opening":[{"frame":{"before":"It is morning. Olia is in the ","after":"."},"topic":{"place":"kitchen"}}],"gap":{"stet_version":2,"frame":{"before":"Olia looks at ","after":"."},"phrase":{"noun":"clock"},"takes_part":false,"lead_in":{"before":"Olia is in a little shop with ","after":"."}}},"retold":{"opening":[{"frame":{"before":"Olia is in a little shop with ","after":"."},"topic":{"three":"clock"}}],"gap":{"stet_version":2,"frame":{"before":"Olia looks at ","after":"."},"phrase":{"noun":"clock"},"takes_part":false,"lead_in":{"before":"Olia is in a little shop with ","after":"."}}}},"starts_retold":false,"first_answer":"the"},"revisits_since_story":1,"new_misses_since_story":1,"deck":{"stet_version":2,"cards":[{"contrast":{"told":{"opening":[{"frame":{"before":"It is morning. Olia is in the ","after":"."},"topic":{"place":"kitchen"}}],"gap":{"stet_version":2,"frame":{"before":"Olia looks at ","after":"."},"phrase":{"noun":"clock"},"takes_part":false,"lead_in":{"before":"Olia is in a little shop with ","after":"."}}},"retold":{"opening":[{"frame":{"before":"Olia is in a little shop with ","after":"."},"topic":{"three":"clock"}}],"gap":{"stet_version":2,"frame":{"before":"Olia looks at ","after":"."},"phrase":{"noun":"clock"},"takes_part":false,"lead_in":{"before":"Olia is in a little shop with ","after":"."}}}},"due":22,"has_passed_once":false,"is_new_miss":false}],"learned":0},"phase":{"explained":["nothing",false]},"scores":{"meaning":{"right":16,"tried":18},"sound":{"right":6,"tried":6}},"causes":{"noun":1,"situation":0,"slip":1},"focus":"nouns"}
