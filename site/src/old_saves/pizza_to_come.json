{"day":29,"reading":{"place":"canteen","cast":{"hero":"olia","friend":"amir"},"puzzle":{"opening":[{"frame":{"before":"It is lunchtime. Olia and Amir are in the ","after":"."},"topic":{"place":"canteen"}},{"frame":{"before":"Olia brings ","after":" from home."},"topic":{"one":{"noun":"banana"}}}],"gap":{"frame":{"before":"Olia takes ","after":" out of her bag."},"phrase":{"noun":"banana"},"takes_part":false,"lead_in":{"before":"Olia brings ","after":" from home."},"stand_in":{"noun":"avocado"}}},"to_come":[{"lines":[],"gap":{"frame":{"before":"Olia puts ","after":" on Amir’s tray."},"phrase":{"noun":"doughnut","adjective":"enormous"},"takes_part":false,"lead_in":{"before":"Olia wins ","after":" in a quiz."},"stand_in":{"noun":"ice_cream"}}},{"lines":[],"gap":{"frame":{"before":"Amir eats ","after":" very slowly."},"phrase":{"noun":"doughnut"},"takes_part":true,"lead_in":{"before":"Olia puts ","after":" on Amir’s tray."},"stand_in":{"noun":"ice_cream"}}},{"lines":[],"gap":{"frame":{"before":"Olia puts ","after":" on her plate."},"phrase":{"noun":"pizza"},"takes_part":false,"lead_in":{"before":"A boy gives Olia ","after":"."},"stand_in":{"noun":"broccoli"}}},{"lines":[],"gap":{"frame":{"before":"Olia shares ","after":" with Amir."},"phrase":{"noun":"pizza"},"takes_part":false,"lead_in":{"before":"Olia puts ","after":" on her plate."},"stand_in":{"noun":"broccoli"}}},{"lines":[],"gap":{"frame":{"before":"Olia looks at ","after":"."},"phrase":{"noun":"clock"},"takes_part":false,"lead_in":{"before":"Olia is in a little shop with ","after":"."}}},{"lines":[],"gap":{"frame":{"before":"Olia picks up ","after":"."},"phrase":{"noun":"spoon"},"takes_part":false,"lead_in":{"before":"Amir drops ","after":"."},"stand_in":{"noun":"cup","adjective":"empty"}}},{"lines":[],"gap":{"frame":{"before":"Olia smiles at ","after":"."},"phrase":{"noun":"cook"},"takes_part":false,"lead_in":{"before":"Amir points at ","after":"."}}}],"verdicts":[]},"revisits_since_story":0,"deck":{"cards":[],"learned":0},"phase":"choosing","scores":{"meaning":{"right":1219,"tried":1219},"sound":{"right":419,"tried":419}},"causes":{"noun":0,"situation":0,"slip":0},"focus":"anything"}
