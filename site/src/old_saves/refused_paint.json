{"day":1,"reading":{"place":"street","cast":{"hero":"olia","friend":"emma"},"puzzle":{"opening":[{"frame":{"before":"Olia and Emma are walking down the ","after":"."},"topic":{"place":"street"}},{"frame":{"before":"Oh no! Olia steps in ","after":"."},"topic":{"filled":["nothing",{"noun":"paint"}]}}],"gap":{"frame":{"before":"Olia wipes ","after":" off her shoe."},"phrase":{"noun":"paint"},"takes_part":false,"lead_in":{"before":"Oh no! Olia steps in ","after":"."},"stand_in":{"noun":"oil"}}},"to_come":[{"lines":[],"gap":{"frame":{"before":"Olia finds ","after":" under a bench."},"phrase":{"noun":"envelope","adjective":"empty"},"takes_part":false,"lead_in":{"before":"A lady loses ","after":"."},"stand_in":{"noun":"jewellery"}}},{"lines":[],"gap":{"frame":{"before":"Olia hands ","after":" to a police officer."},"phrase":{"noun":"envelope"},"takes_part":false,"lead_in":{"before":"Olia finds ","after":" under a bench."},"stand_in":{"noun":"jewellery"}}},{"lines":[],"gap":{"frame":{"before":"Olia points at ","after":"."},"phrase":{"noun":"sun"},"takes_part":false,"lead_in":{"before":"Olia is on a strange planet with ","after":"."}}},{"lines":[{"frame":{"before":"Olia hears ","after":"."},"topic":{"one":{"noun":"dog","adjective":"huge"}}}],"gap":{"frame":{"before":"Olia sees ","after":" behind a fence."},"phrase":{"noun":"dog"},"takes_part":false,"lead_in":{"before":"Olia hears ","after":"."},"stand_in":{"noun":"cat"}}},{"lines":[],"gap":{"frame":{"before":"Olia runs for ","after":"."},"phrase":{"noun":"bus"},"takes_part":false,"lead_in":{"before":"Emma points at ","after":"."}}},{"lines":[],"gap":{"frame":{"before":"Olia picks up ","after":"."},"phrase":{"noun":"coin","adjective":"one_pound"},"takes_part":false,"lead_in":{"before":"Emma drops ","after":"."},"stand_in":{"noun":"glove"}}}],"verdicts":["right"]},"revisits_since_story":0,"deck":{"cards":[{"contrast":{"told":{"opening":[{"frame":{"before":"Olia and Emma are walking down the ","after":"."},"topic":{"place":"street"}},{"frame":{"before":"Oh no! Olia steps in ","after":"."},"topic":{"filled":["nothing",{"noun":"paint"}]}}],"gap":{"frame":{"before":"Olia wipes ","after":" off her shoe."},"phrase":{"noun":"paint"},"takes_part":false,"lead_in":{"before":"Oh no! Olia steps in ","after":"."},"stand_in":{"noun":"oil"}}},"retold":{"opening":[{"frame":{"before":"Olia and Emma are walking down the ","after":"."},"topic":{"place":"street"}},{"frame":{"before":"Oh no! Olia steps in ","after":"."},"topic":{"one":{"noun":"oil"}}}],"gap":{"frame":{"before":"Olia wipes ","after":" off her shoe."},"phrase":{"noun":"paint"},"takes_part":false,"lead_in":{"before":"Oh no! Olia steps in ","after":"."},"stand_in":{"noun":"oil"}}}},"due":14,"has_passed_once":false}],"learned":0},"phase":{"questioned":"nothing"},"scores":{"meaning":{"right":9,"tried":10},"sound":{"right":3,"tried":3}},"causes":{"noun":0,"situation":0,"slip":0},"focus":"anything"}
