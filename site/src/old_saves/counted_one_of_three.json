{"stet_version":2,"day":1,"reading":{"place":"bedroom","cast":{"hero":"olia","friend":"emma"},"puzzle":{"opening":[{"frame":{"before":"It is evening. Olia is upstairs in the ","after":"."},"topic":{"place":"bedroom"}},{"frame":{"before":"Olia sends ","after":" to Grandpa."},"topic":{"filled":["an",{"noun":"letter","adjective":"honest"}]}},{"frame":{"before":"Grandma sends Olia ","after":"."},"topic":{"three":"unicorn"}}],"gap":{"stet_version":2,"frame":{"before":"Olia puts ","after":" on her pillow."},"phrase":{"noun":"unicorn"},"takes_part":false,"lead_in":{"before":"Grandma sends Olia ","after":"."},"stand_in":{"noun":"robot","adjective":"old"}}},"to_come":[{"lines":[],"gap":{"stet_version":2,"frame":{"before":"Olia finds ","after":" under her bed."},"phrase":{"noun":"invitation"},"takes_part":false,"lead_in":{"before":"Olia loses ","after":"."},"stand_in":{"noun":"homework"}}},{"lines":[],"gap":{"stet_version":2,"frame":{"before":"Olia looks up at ","after":"."},"phrase":{"noun":"moon"},"takes_part":false,"lead_in":{"before":"Olia is on a strange planet with ","after":"."}}},{"lines":[],"gap":{"stet_version":2,"frame":{"before":"Olia puts ","after":" in her school bag."},"phrase":{"noun":"invitation"},"takes_part":false,"lead_in":{"before":"Olia finds ","after":" under her bed."},"stand_in":{"noun":"homework"}}},{"lines":[],"gap":{"stet_version":2,"frame":{"before":"Olia records ","after":" on her tablet."},"phrase":{"noun":"music"},"takes_part":false,"lead_in":{"before":"Olia makes up ","after":"."}}}],"verdicts":["right"]},"revisits_since_story":0,"new_misses_since_story":0,"deck":{"stet_version":2,"cards":[{"contrast":{"told":{"opening":[{"frame":{"before":"It is evening. Olia is upstairs in the ","after":"."},"topic":{"place":"bedroom"}},{"frame":{"before":"Grandma sends Olia ","after":"."},"topic":{"three":"unicorn"}}],"gap":{"stet_version":2,"frame":{"before":"Olia puts ","after":" on her pillow."},"phrase":{"noun":"unicorn"},"takes_part":false,"lead_in":{"before":"Grandma sends Olia ","after":"."},"stand_in":{"noun":"robot","adjective":"old"}}},"retold":{"opening":[{"frame":{"before":"It is evening. Olia is upstairs in the ","after":"."},"topic":{"place":"bedroom"}},{"frame":{"before":"Grandma sends Olia ","after":"."},"topic":{"one":{"noun":"unicorn"}}}],"gap":{"stet_version":2,"frame":{"before":"Olia puts ","after":" on her pillow."},"phrase":{"noun":"unicorn"},"takes_part":false,"lead_in":{"before":"Grandma sends Olia ","after":"."},"stand_in":{"noun":"robot","adjective":"old"}}}},"due":42,"has_passed_once":false,"is_new_miss":true}],"learned":0},"phase":{"explained":["nothing",true]},"scores":{"meaning":{"right":37,"tried":38},"sound":{"right":15,"tried":15}},"causes":{"noun":0,"situation":0,"slip":1},"focus":"anything"}
