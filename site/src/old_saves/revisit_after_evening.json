{"stet_version":3,"day":1,"reading":{"place":"bedroom","cast":{"hero":"olia","friend":"sam"},"puzzle":{"opening":[{"frame":{"before":"It is evening. Olia is upstairs in the ","after":"."},"topic":{"place":"bedroom"}},{"frame":{"before":"Olia sends ","after":" to Grandpa."},"topic":{"filled":["an",{"noun":"email"}]}},{"frame":{"before":"Grandpa reads ","after":" twice."},"topic":{"filled":["the",{"noun":"email"}]}},{"frame":{"before":"Olia closes ","after":"."},"topic":{"filled":["the",{"noun":"door"}]}},{"frame":{"before":"Olia folds ","after":"."},"topic":{"filled":["nothing",{"noun":"scarf","in_plural":true}]}},{"frame":{"before":"Olia puts ","after":" in a drawer."},"topic":{"filled":["the",{"noun":"scarf","in_plural":true}]}},{"frame":{"before":"Olia records ","after":" on her tablet."},"topic":{"filled":["nothing",{"noun":"music"}]}},{"frame":{"before":"Olia sends ","after":" to Sam."},"topic":{"filled":["the",{"noun":"music"}]}},{"frame":{"before":"Grandma sends Olia ","after":"."},"topic":{"one":{"noun":"robot","adjective":"old"}}},{"frame":{"before":"Olia puts ","after":" on her pillow."},"topic":{"filled":["the",{"noun":"robot"}]}},{"frame":{"before":"Olia loses ","after":"."},"topic":{"one":{"noun":"invitation","in_plural":true}}},{"frame":{"before":"Olia finds ","after":" under her bed."},"topic":{"filled":["an",{"noun":"invitation"}]}}],"gap":{"stet_version":2,"frame":{"before":"Olia opens ","after":"."},"phrase":{"noun":"window"},"takes_part":false,"lead_in":{"before":"Someone points at ","after":"."}}},"to_come":[],"verdicts":["right","miss","right","right","right","right","right","right","right"]},"revisit":{"contrast":{"told":{"opening":[{"frame":{"before":"It is evening. Olia is upstairs in the ","after":"."},"topic":{"place":"bedroom"}},{"frame":{"before":"Olia sends ","after":" to Grandpa."},"topic":{"filled":["an",{"noun":"email"}]}}],"gap":{"stet_version":2,"frame":{"before":"Grandpa reads ","after":" twice."},"phrase":{"noun":"email"},"takes_part":false,"lead_in":{"before":"Olia sends ","after":" to Grandpa."}}},"retold":{"opening":[{"frame":{"before":"It is evening. Olia is upstairs in the ","after":"."},"topic":{"place":"bedroom"}}],"gap":{"stet_version":2,"frame":{"before":"Grandpa reads ","after":" twice."},"phrase":{"noun":"email"},"takes_part":false,"lead_in":{"before":"Olia sends ","after":" to Grandpa."}}}},"starts_retold":true},"revisits_since_story":1,"new_misses_since_story":1,"deck":{"stet_version":2,"cards":[{"contrast":{"told":{"opening":[{"frame":{"before":"It is evening. Olia is upstairs in the ","after":"."},"topic":{"place":"bedroom"}},{"frame":{"before":"Olia sends ","after":" to Grandpa."},"topic":{"filled":["an",{"noun":"email"}]}}],"gap":{"stet_version":2,"frame":{"before":"Grandpa reads ","after":" twice."},"phrase":{"noun":"email"},"takes_part":false,"lead_in":{"before":"Olia sends ","after":" to Grandpa."}}},"retold":{"opening":[{"frame":{"before":"It is evening. Olia is upstairs in the ","after":"."},"topic":{"place":"bedroom"}}],"gap":{"stet_version":2,"frame":{"before":"Grandpa reads ","after":" twice."},"phrase":{"noun":"email"},"takes_part":false,"lead_in":{"before":"Olia sends ","after":" to Grandpa."}}}},"due":51,"has_passed_once":false,"is_new_miss":true}],"learned":0},"phase":"choosing","scores":{"meaning":{"right":54,"tried":55},"sound":{"right":15,"tried":15}},"causes":{"noun":0,"situation":0,"slip":1},"focus":"anything"}
