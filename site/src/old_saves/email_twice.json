{"day":30,"reading":{"place":"bedroom","cast":{"hero":"taras","friend":"sam"},"puzzle":{"opening":[{"frame":{"before":"It is evening. Taras is upstairs in the ","after":"."},"topic":{"place":"bedroom"}},{"frame":{"before":"Taras writes ","after":"."},"topic":{"one":{"noun":"email"}}},{"frame":{"before":"Taras sends ","after":" to Grandpa."},"topic":{"filled":["the",{"noun":"email"}]}}],"gap":{"frame":{"before":"Taras records ","after":" on his tablet."},"phrase":{"noun":"song","adjective":"english"},"takes_part":false,"lead_in":{"before":"Taras makes up ","after":"."}}},"to_come":[{"lines":[],"gap":{"frame":{"before":"Taras puts ","after":" next to his bed."},"phrase":{"noun":"juice"},"takes_part":false,"lead_in":{"before":"Mum hands Taras ","after":"."},"stand_in":{"noun":"tea"}}},{"lines":[],"gap":{"frame":{"before":"Oops! Taras spills ","after":" on his pyjamas."},"phrase":{"noun":"juice"},"takes_part":true,"lead_in":{"before":"Taras puts ","after":" next to his bed."},"stand_in":{"noun":"tea"}}},{"lines":[],"gap":{"frame":{"before":"Taras finds ","after":" under his bed."},"phrase":{"noun":"invitation"},"takes_part":false,"lead_in":{"before":"Taras loses ","after":"."},"stand_in":{"noun":"homework"}}},{"lines":[],"gap":{"frame":{"before":"Taras closes ","after":"."},"phrase":{"noun":"door"},"takes_part":false,"lead_in":{"before":"Taras is in a long corridor with ","after":"."}}},{"lines":[],"gap":{"frame":{"before":"Taras puts ","after":" in his school bag."},"phrase":{"noun":"invitation"},"takes_part":false,"lead_in":{"before":"Taras finds ","after":" under his bed."},"stand_in":{"noun":"homework"}}}],"verdicts":["miss"]},"revisits_since_story":1,"deck":{"cards":[{"contrast":{"told":{"opening":[{"frame":{"before":"It is evening. Taras is upstairs in the ","after":"."},"topic":{"place":"bedroom"}}],"gap":{"frame":{"before":"Taras sends ","after":" to Grandpa."},"phrase":{"noun":"email"},"takes_part":false,"lead_in":{"before":"Taras writes ","after":"."}}},"retold":{"opening":[{"frame":{"before":"It is evening. Taras is upstairs in the ","after":"."},"topic":{"place":"bedroom"}},{"frame":{"before":"Taras writes ","after":"."},"topic":{"one":{"noun":"email"}}}],"gap":{"frame":{"before":"Taras sends ","after":" to Grandpa."},"phrase":{"noun":"email"},"takes_part":false,"lead_in":{"before":"Taras writes ","after":"."}}}},"due":1448,"has_passed_once":false},{"contrast":{"told":{"opening":[{"frame":{"before":"It is evening. Taras is upstairs in the ","after":"."},"topic":{"place":"bedroom"}},{"frame":{"before":"Taras writes ","after":"."},"topic":{"one":{"noun":"email"}}}],"gap":{"frame":{"before":"Taras sends ","after":" to Grandpa."},"phrase":{"noun":"email"},"takes_part":false,"lead_in":{"before":"Taras writes ","after":"."}}},"retold":{"opening":[{"frame":{"before":"It is evening. Taras is upstairs in the ","after":"."},"topic":{"place":"bedroom"}}],"gap":{"frame":{"before":"Taras sends ","after":" to Grandpa."},"phrase":{"noun":"email"},"takes_part":false,"lead_in":{"before":"Taras writes ","after":"."}}}},"due":1449,"has_passed_once":false}],"learned":0},"phase":"choosing","scores":{"meaning":{"right":1275,"tried":1445},"sound":{"right":390,"tried":390}},"causes":{"noun":0,"situation":96,"slip":74},"focus":"situations"}
