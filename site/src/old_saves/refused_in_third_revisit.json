{"day":49,"reading":{"place":"kitchen","cast":{"hero":"olia","friend":"amir"},"puzzle":{"opening":[{"frame":{"before":"It is morning. Olia is in the ","after":"."},"topic":{"place":"kitchen"}},{"frame":{"before":"Dad makes ","after":" for Olia."},"topic":{"one":{"noun":"egg"}}},{"frame":{"before":"Olia puts ","after":" on her plate."},"topic":{"filled":["the",{"noun":"egg"}]}},{"frame":{"before":"Olia takes ","after":" out of a parcel."},"topic":{"filled":["nothing",{"noun":"paint"}]}},{"frame":{"before":"Olia washes ","after":"."},"topic":{"filled":["an",{"noun":"pear","adjective":"enormous"}]}},{"frame":{"before":"Olia puts ","after":" in her lunch box."},"topic":{"filled":["the",{"noun":"pear"}]}},{"frame":{"before":"Olia finds ","after":" on her chair."},"topic":{"filled":["an",{"noun":"umbrella"}]}}],"gap":{"frame":{"before":"Olia closes ","after":"."},"phrase":{"noun":"door"},"takes_part":false,"lead_in":{"before":"Olia is in a long corridor with ","after":"."}}},"to_come":[],"verdicts":["right","right","right","right","right"]},"revisit":{"contrast":{"told":{"opening":[{"frame":{"before":"It is lunchtime. Danylo and Emma are in the ","after":"."},"topic":{"place":"canteen"}},{"frame":{"before":"Danylo puts ","after":" on his plate."},"topic":{"filled":["the",{"noun":"bread"}]}}],"gap":{"frame":{"before":"Danylo shares ","after":" with Emma."},"phrase":{"noun":"bread"},"takes_part":false,"lead_in":{"before":"Danylo puts ","after":" on his plate."},"stand_in":{"noun":"cake"}}},"retold":{"opening":[{"frame":{"before":"Danylo puts ","after":" on his plate."},"topic":{"one":{"noun":"cake"}}}],"gap":{"frame":{"before":"Danylo shares ","after":" with Emma."},"phrase":{"noun":"bread"},"takes_part":false,"lead_in":{"before":"Danylo puts ","after":" on his plate."},"stand_in":{"noun":"cake"}}}},"starts_retold":false},"revisits_since_story":3,"deck":{"cards":[{"contrast":{"told":{"opening":[{"frame":{"before":"Olia and Amir are walking down the ","after":"."},"topic":{"place":"street"}},{"frame":{"before":"Oh no! Olia steps in ","after":"."},"topic":{"filled":["nothing",{"noun":"oil"}]}}],"gap":{"frame":{"before":"Olia wipes ","after":" off her shoe."},"phrase":{"noun":"oil"},"takes_part":false,"lead_in":{"before":"Oh no! Olia steps in ","after":"."},"stand_in":{"noun":"paint"}}},"retold":{"opening":[{"frame":{"before":"Olia and Amir are walking down the ","after":"."},"topic":{"place":"street"}},{"frame":{"before":"Oh no! Olia steps in ","after":"."},"topic":{"one":{"noun":"paint"}}}],"gap":{"frame":{"before":"Olia wipes ","after":" off her shoe."},"phrase":{"noun":"oil"},"takes_part":false,"lead_in":{"before":"Oh no! Olia steps in ","after":"."},"stand_in":{"noun":"paint"}}}},"due":2863,"has_passed_once":false},{"contrast":{"told":{"opening":[{"frame":{"before":"It is lunchtime. Danylo and Amir are in the ","after":"."},"topic":{"place":"canteen"}},{"frame":{"before":"Danylo puts ","after":" on his plate."},"topic":{"filled":["nothing",{"noun":"cake"}]}}],"gap":{"frame":{"before":"Danylo shares ","after":" with Amir."},"phrase":{"noun":"cake"},"takes_part":false,"lead_in":{"before":"Danylo puts ","after":" on his plate."},"stand_in":{"noun":"broccoli"}}},"retold":{"opening":[{"frame":{"before":"It is lunchtime. Danylo and Amir are in the ","after":"."},"topic":{"place":"canteen"}},{"frame":{"before":"Danylo puts ","after":" on his plate."},"topic":{"one":{"noun":"broccoli"}}}],"gap":{"frame":{"before":"Danylo shares ","after":" with Amir."},"phrase":{"noun":"cake"},"takes_part":false,"lead_in":{"before":"Danylo puts ","after":" on his plate."},"stand_in":{"noun":"broccoli"}}}},"due":2864,"has_passed_once":false},{"contrast":{"told":{"opening":[{"frame":{"before":"It is lunchtime. Taras and Emma are in the ","after":"."},"topic":{"place":"canteen"}},{"frame":{"before":"Taras puts ","after":" on his plate."},"topic":{"filled":["nothing",{"noun":"pizza"}]}}],"gap":{"frame":{"before":"Taras shares ","after":" with Emma."},"phrase":{"noun":"pizza"},"takes_part":false,"lead_in":{"before":"Taras puts ","after":" on his plate."},"stand_in":{"noun":"broccoli"}}},"retold":{"opening":[{"frame":{"before":"It is lunchtime. Taras and Emma are in the ","after":"."},"topic":{"place":"canteen"}},{"frame":{"before":"Taras puts ","after":" on his plate."},"topic":{"one":{"noun":"broccoli"}}}],"gap":{"frame":{"before":"Taras shares ","after":" with Emma."},"phrase":{"noun":"pizza"},"takes_part":false,"lead_in":{"before":"Taras puts ","after":" on his plate."},"stand_in":{"noun":"broccoli"}}}},"due":2865,"has_passed_once":false},{"contrast":{"told":{"opening":[{"frame":{"before":"Taras and Grace are outside in the ","after":"."},"topic":{"place":"playground"}},{"frame":{"before":"Taras puts ","after":" in his pocket."},"topic":{"filled":["nothing",{"noun":"popcorn"}]}}],"gap":{"frame":{"before":"Later, Taras shares ","after":" with Grace."},"phrase":{"noun":"popcorn"},"takes_part":false,"lead_in":{"before":"Taras puts ","after":" in his pocket."},"stand_in":{"noun":"chocolate"}}},"retold":{"opening":[{"frame":{"before":"Taras and Grace are outside in the ","after":"."},"topic":{"place":"playground"}},{"frame":{"before":"Taras puts ","after":" in his pocket."},"topic":{"one":{"noun":"chocolate"}}}],"gap":{"frame":{"before":"Later, Taras shares ","after":" with Grace."},"phrase":{"noun":"popcorn"},"takes_part":false,"lead_in":{"before":"Taras puts ","after":" in his pocket."},"stand_in":{"noun":"chocolate"}}}},"due":2872,"has_passed_once":false},{"contrast":{"told":{"opening":[{"frame":{"before":"Danylo and Sam are outside in the ","after":"."},"topic":{"place":"playground"}},{"frame":{"before":"Sam throws ","after":"."},"topic":{"one":{"noun":"ball"}}}],"gap":{"frame":{"before":"Danylo catches ","after":"."},"phrase":{"noun":"ball"},"takes_part":false,"lead_in":{"before":"Sam throws ","after":"."},"stand_in":{"noun":"balloon","adjective":"yellow"}}},"retold":{"opening":[{"frame":{"before":"Danylo and Sam are outside in the ","after":"."},"topic":{"place":"playground"}},{"frame":{"before":"Sam throws ","after":"."},"topic":{"one":{"noun":"balloon","adjective":"yellow"}}}],"gap":{"frame":{"before":"Danylo catches ","after":"."},"phrase":{"noun":"ball"},"takes_part":false,"lead_in":{"before":"Sam throws ","after":"."},"stand_in":{"noun":"balloon","adjective":"yellow"}}}},"due":2873,"has_passed_once":false},{"contrast":{"told":{"opening":[{"frame":{"before":"Marta and Grace are outside in the ","after":"."},"topic":{"place":"playground"}},{"frame":{"before":"Grace throws ","after":"."},"topic":{"three":"ball"}}],"gap":{"frame":{"before":"Marta catches ","after":"."},"phrase":{"noun":"ball"},"takes_part":false,"lead_in":{"before":"Grace throws ","after":"."},"stand_in":{"noun":"balloon","adjective":"yellow"}}},"retold":{"opening":[{"frame":{"before":"Marta and Grace are outside in the ","after":"."},"topic":{"place":"playground"}},{"frame":{"before":"Grace throws ","after":"."},"topic":{"one":{"noun":"ball"}}}],"gap":{"frame":{"before":"Marta catches ","after":"."},"phrase":{"noun":"ball"},"takes_part":false,"lead_in":{"before":"Grace throws ","after":"."},"stand_in":{"noun":"balloon","adjective":"yellow"}}}},"due":2874,"has_passed_once":false},{"contrast":{"told":{"opening":[{"frame":{"before":"It is lunchtime. Taras and Sam are in the ","after":"."},"topic":{"place":"canteen"}},{"frame":{"before":"Taras puts ","after":" on his plate."},"topic":{"filled":["nothing",{"noun":"broccoli"}]}}],"gap":{"frame":{"before":"Taras shares ","after":" with Sam."},"phrase":{"noun":"broccoli"},"takes_part":false,"lead_in":{"before":"Taras puts ","after":" on his plate."},"stand_in":{"noun":"cake"}}},"retold":{"opening":[{"frame":{"before":"It is lunchtime. Taras and Sam are in the ","after":"."},"topic":{"place":"canteen"}},{"frame":{"before":"Taras puts ","after":" on his plate."},"topic":{"one":{"noun":"cake"}}}],"gap":{"frame":{"before":"Taras shares ","after":" with Sam."},"phrase":{"noun":"broccoli"},"takes_part":false,"lead_in":{"before":"Taras puts ","after":" on his plate."},"stand_in":{"noun":"cake"}}}},"due":2882,"has_passed_once":false},{"contrast":{"told":{"opening":[{"frame":{"before":"Taras and Grace are outside in the ","after":"."},"topic":{"place":"playground"}}],"gap":{"frame":{"before":"Taras catches ","after":"."},"phrase":{"noun":"ball"},"takes_part":false,"lead_in":{"before":"Grace throws ","after":"."},"stand_in":{"noun":"balloon","adjective":"yellow"}}},"retold":{"opening":[{"frame":{"before":"Taras and Grace are outside in the ","after":"."},"topic":{"place":"playground"}},{"frame":{"before":"Grace throws ","after":"."},"topic":{"one":{"noun":"ball"}}}],"gap":{"frame":{"before":"Taras catches ","after":"."},"phrase":{"noun":"ball"},"takes_part":false,"lead_in":{"before":"Grace throws ","after":"."},"stand_in":{"noun":"balloon","adjective":"yellow"}}}},"due":2883,"has_passed_once":false},{"contrast":{"told":{"opening":[{"frame":{"before":"Taras and Grace are outside in the ","after":"."},"topic":{"place":"playground"}},{"frame":{"before":"Taras catches ","after":"."},"topic":{"filled":["a",{"noun":"ball"}]}}],"gap":{"frame":{"before":"Oh no! Taras throws ","after":" over a wall."},"phrase":{"noun":"ball"},"takes_part":false,"lead_in":{"before":"Taras catches ","after":"."},"stand_in":{"noun":"balloon","adjective":"yellow"}}},"retold":{"opening":[{"frame":{"before":"Taras and Grace are outside in the ","after":"."},"topic":{"place":"playground"}},{"frame":{"before":"Taras catches ","after":"."},"topic":{"one":{"noun":"balloon","adjective":"yellow"}}}],"gap":{"frame":{"before":"Oh no! Taras throws ","after":" over a wall."},"phrase":{"noun":"ball"},"takes_part":false,"lead_in":{"before":"Taras catches ","after":"."},"stand_in":{"noun":"balloon","adjective":"yellow"}}}},"due":2884,"has_passed_once":false},{"contrast":{"told":{"opening":[{"frame":{"before":"Marta and Amir are outside in the ","after":"."},"topic":{"place":"playground"}},{"frame":{"before":"Marta puts ","after":" in her pocket."},"topic":{"filled":["nothing",{"noun":"chocolate"}]}}],"gap":{"frame":{"before":"Later, Marta shares ","after":" with Amir."},"phrase":{"noun":"chocolate"},"takes_part":false,"lead_in":{"before":"Marta puts ","after":" in her pocket."},"stand_in":{"noun":"popcorn"}}},"retold":{"opening":[{"frame":{"before":"Marta and Amir are outside in the ","after":"."},"topic":{"place":"playground"}},{"frame":{"before":"Marta puts ","after":" in her pocket."},"topic":{"one":{"noun":"popcorn"}}}],"gap":{"frame":{"before":"Later, Marta shares ","after":" with Amir."},"phrase":{"noun":"chocolate"},"takes_part":false,"lead_in":{"before":"Marta puts ","after":" in her pocket."},"stand_in":{"noun":"popcorn"}}}},"due":2891,"has_passed_once":false},{"contrast":{"told":{"opening":[{"frame":{"before":"Taras and Sam are walking down the ","after":"."},"topic":{"place":"street"}},{"frame":{"before":"Oh no! Taras steps in ","after":"."},"topic":{"filled":["nothing",{"noun":"paint"}]}}],"gap":{"frame":{"before":"Taras wipes ","after":" off his shoe."},"phrase":{"noun":"paint"},"takes_part":false,"lead_in":{"before":"Oh no! Taras steps in ","after":"."},"stand_in":{"noun":"oil"}}},"retold":{"opening":[{"frame":{"before":"Taras and Sam are walking down the ","after":"."},"topic":{"place":"street"}},{"frame":{"before":"Oh no! Taras steps in ","after":"."},"topic":{"one":{"noun":"oil"}}}],"gap":{"frame":{"before":"Taras wipes ","after":" off his shoe."},"phrase":{"noun":"paint"},"takes_part":false,"lead_in":{"before":"Oh no! Taras steps in ","after":"."},"stand_in":{"noun":"oil"}}}},"due":2892,"has_passed_once":false},{"contrast":{"told":{"opening":[{"frame":{"before":"It is lunchtime. Danylo and Emma are in the ","after":"."},"topic":{"place":"canteen"}},{"frame":{"before":"Danylo puts ","after":" on his plate."},"topic":{"filled":["the",{"noun":"bread"}]}}],"gap":{"frame":{"before":"Danylo shares ","after":" with Emma."},"phrase":{"noun":"bread"},"takes_part":false,"lead_in":{"before":"Danylo puts ","after":" on his plate."},"stand_in":{"noun":"cake"}}},"retold":{"opening":[{"frame":{"before":"Danylo puts ","after":" on his plate."},"topic":{"one":{"noun":"cake"}}}],"gap":{"frame":{"before":"Danylo shares ","after":" with Emma."},"phrase":{"noun":"bread"},"takes_part":false,"lead_in":{"before":"Danylo puts ","after":" on his plate."},"stand_in":{"noun":"cake"}}}},"due":2893,"has_passed_once":false}],"learned":0},"phase":{"questioned":"nothing"},"scores":{"meaning":{"right":2068,"tried":2889},"sound":{"right":594,"tried":594}},"causes":{"noun":0,"situation":389,"slip":431},"focus":"anything"}
