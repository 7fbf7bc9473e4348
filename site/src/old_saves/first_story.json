{"stet_version":2,"day":1,"reading":{"place":"kitchen","cast":{"hero":"olia","friend":"emma"},"puzzle":{"opening":[{"frame":{"before":"It is morning. Olia is in the ","after":"."},"topic":{"place":"kitchen"}}],"gap":{"stet_version":2,"frame":{"before":"Olia washes ","after":"."},"phrase":{"noun":"apple"},"takes_part":false,"lead_in":{"before":"Dad gives Olia ","after":"."},"stand_in":{"noun":"pear","adjective":"enormous"}}},"to_come":[{"lines":[],"gap":{"stet_version":2,"frame":{"before":"Olia puts ","after":" in her lunch box."},"phrase":{"noun":"apple"},"takes_part":false,"lead_in":{"before":"Olia washes ","after":"."},"stand_in":{"noun":"pear","adjective":"enormous"}}},{"lines":[],"gap":{"stet_version":2,"frame":{"before":"Olia finds ","after":" under a napkin."},"phrase":{"noun":"money"},"takes_part":false,"lead_in":{"before":"Grandma hides ","after":" for Olia."},"stand_in":{"noun":"chocolate"}}},{"lines":[],"gap":{"stet_version":2,"frame":{"before":"Olia puts ","after":" in her pocket."},"phrase":{"noun":"money"},"takes_part":false,"lead_in":{"before":"Olia finds ","after":" under a napkin."},"stand_in":{"noun":"chocolate"}}},{"lines":[],"gap":{"stet_version":2,"frame":{"before":"Olia finds ","after":" on her chair."},"phrase":{"noun":"uniform"},"takes_part":false,"lead_in":{"before":"Mum buys ","after":" for Olia."},"stand_in":{"noun":"scarf","adjective":"orange"}}},{"lines":[],"gap":{"stet_version":2,"frame":{"before":"Olia opens ","after":"."},"phrase":{"noun":"window"},"takes_part":false,"lead_in":{"before":"Someone points at ","after":"."}}},{"lines":[],"gap":{"stet_version":2,"frame":{"before":"Olia takes ","after":" out of a parcel."},"phrase":{"noun":"ukulele"},"takes_part":false,"lead_in":{"before":"Grandpa sends Olia ","after":"."},"stand_in":{"noun":"paint"}}},{"lines":[],"gap":{"stet_version":2,"frame":{"before":"Olia looks at ","after":"."},"phrase":{"noun":"clock"},"takes_part":false,"lead_in":{"before":"Olia is in a little shop with ","after":"."}}}],"verdicts":[]},"revisits_since_story":0,"new_misses_since_story":0,"deck":{"stet_version":2,"cards":[],"learned":0},"phase":"choosing","scores":{"meaning":{"right":0,"tried":0},"sound":{"right":0,"tried":0}},"causes":{"noun":0,"situation":0,"slip":0},"focus":"anything"}
