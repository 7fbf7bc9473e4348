{"day":1,"reading":{"place":"kitchen","cast":{"hero":"olia","friend":"emma"},"puzzle":{"opening":[{"frame":{"before":"It is morning. Olia is in the ","after":"."},"topic":{"place":"kitchen"}},{"frame":{"before":"Olia washes ","after":"."},"topic":{"filled":["an",{"noun":"apple"}]}},{"frame":{"before":"Olia puts ","after":" in her lunch box."},"topic":{"filled":["the",{"noun":"apple"}]}},{"frame":{"before":"Olia finds ","after":" under a napkin."},"topic":{"filled":["nothing",{"noun":"money"}]}},{"frame":{"before":"Olia puts ","after":" in her pocket."},"topic":{"filled":["the",{"noun":"money"}]}},{"frame":{"before":"Olia finds ","after":" on her chair."},"topic":{"filled":["a",{"noun":"uniform"}]}}],"gap":{"frame":{"before":"Olia opens ","after":"."},"phrase":{"noun":"window"},"takes_part":false,"lead_in":{"before":"Someone points at ","after":"."}}},"to_come":[{"lines":[],"gap":{"frame":{"before":"Olia takes ","after":" out of a parcel."},"phrase":{"noun":"ukulele"},"takes_part":false,"lead_in":{"before":"Grandpa sends Olia ","after":"."},"stand_in":{"noun":"paint"}}},{"lines":[],"gap":{"frame":{"before":"Olia looks at ","after":"."},"phrase":{"noun":"clock"},"takes_part":false,"lead_in":{"before":"Olia is in a little shop with ","after":"."}}}],"verdicts":["right","right","right","right","right"]},"revisits_since_story":0,"deck":{"cards":[{"contrast":{"told":{"opening":[{"frame":{"before":"It is morning. Olia is in the ","after":"."},"topic":{"place":"kitchen"}}],"gap":{"frame":{"before":"Olia opens ","after":"."},"phrase":{"noun":"window"},"takes_part":false,"lead_in":{"before":"Someone points at ","after":"."}}},"retold":{"opening":[{"frame":{"before":"It is morning. Olia is in the ","after":"."},"topic":{"place":"kitchen"}},{"frame":{"before":"Someone points at ","after":"."},"topic":{"one":{"noun":"window"}}}],"gap":{"frame":{"before":"Olia opens ","after":"."},"phrase":{"noun":"window"},"takes_part":false,"lead_in":{"before":"Someone points at ","after":"."}}}},"due":10,"has_passed_once":false}],"learned":0},"phase":{"explained":["nothing",true]},"scores":{"meaning":{"right":5,"tried":6},"sound":{"right":2,"tried":2}},"causes":{"noun":0,"situation":0,"slip":1},"focus":"anything"}
