{"day":1,"reading":{"place":"playground","cast":{"hero":"olia","friend":"amir"},"puzzle":{"opening":[{"frame":{"before":"Olia and Amir are outside in the ","after":"."},"topic":{"place":"playground"}}],"gap":{"frame":{"before":"Olia catches ","after":"."},"phrase":{"noun":"ball"},"takes_part":false,"lead_in":{"before":"Amir throws ","after":"."},"stand_in":{"noun":"balloon","adjective":"yellow"}}},"to_come":[{"lines":[],"gap":{"frame":{"before":"Oh no! Olia throws ","after":" over a wall."},"phrase":{"noun":"ball"},"takes_part":false,"lead_in":{"before":"Olia catches ","after":"."},"stand_in":{"noun":"balloon","adjective":"yellow"}}},{"lines":[],"gap":{"frame":{"before":"Olia colours in ","after":"."},"phrase":{"noun":"ufo"},"takes_part":false,"lead_in":{"before":"Amir draws ","after":" with chalk."},"stand_in":{"noun":"elephant"}}},{"lines":[],"gap":{"frame":{"before":"Olia puts ","after":" in her pocket."},"phrase":{"noun":"popcorn"},"takes_part":false,"lead_in":{"before":"A girl gives Olia ","after":"."},"stand_in":{"noun":"chocolate"}}},{"lines":[],"gap":{"frame":{"before":"Later, Olia shares ","after":" with Amir."},"phrase":{"noun":"popcorn"},"takes_part":false,"lead_in":{"before":"Olia puts ","after":" in her pocket."},"stand_in":{"noun":"chocolate"}}},{"lines":[],"gap":{"frame":{"before":"Olia waves at ","after":"."},"phrase":{"noun":"head_teacher"},"takes_part":false,"lead_in":{"before":"Olia is at a meeting with ","after":"."}}},{"lines":[],"gap":{"frame":{"before":"Olia picks up ","after":"."},"phrase":{"noun":"glove"},"takes_part":false,"lead_in":{"before":"Someone drops ","after":"."},"stand_in":{"noun":"rubbish"}}}],"verdicts":[]},"revisits_since_story":0,"deck":{"cards":[{"contrast":{"told":{"opening":[{"frame":{"before":"Olia and Amir are outside in the ","after":"."},"topic":{"place":"playground"}}],"gap":{"frame":{"before":"Olia catches ","after":"."},"phrase":{"noun":"ball"},"takes_part":false,"lead_in":{"before":"Amir throws ","after":"."},"stand_in":{"noun":"balloon","adjective":"yellow"}}},"retold":{"opening":[{"frame":{"before":"Olia and Amir are outside in the ","after":"."},"topic":{"place":"playground"}},{"frame":{"before":"Amir throws ","after":"."},"topic":{"one":{"noun":"ball"}}}],"gap":{"frame":{"before":"Olia catches ","after":"."},"phrase":{"noun":"ball"},"takes_part":false,"lead_in":{"before":"Amir throws ","after":"."},"stand_in":{"noun":"balloon","adjective":"yellow"}}}},"due":33,"has_passed_once":false}],"learned":0},"phase":{"explained":["the",false]},"scores":{"meaning":{"right":28,"tried":29},"sound":{"right":8,"tried":8}},"causes":{"noun":0,"situation":0,"slip":1},"focus":"anything"}
