{"day":1,"reading":{"place":"classroom","cast":{"hero":"olia","friend":"grace"},"puzzle":{"opening":[{"frame":{"before":"Olia and Grace are in the ","after":"."},"topic":{"place":"classroom"}},{"frame":{"before":"Olia holds up ","after":"."},"topic":{"filled":["a",{"noun":"coin","adjective":"european"}]}},{"frame":{"before":"Olia finds ","after":" behind a cupboard."},"topic":{"filled":["nothing",{"noun":"money"}]}},{"frame":{"before":"Olia opens ","after":"."},"topic":{"filled":["the",{"noun":"window"}]}},{"frame":{"before":"Olia gives ","after":" to Grace."},"topic":{"filled":["the",{"noun":"money"}]}},{"frame":{"before":"Olia closes ","after":"."},"topic":{"filled":["the",{"noun":"door"}]}},{"frame":{"before":"Olia opens ","after":"."},"topic":{"filled":["an",{"noun":"book","adjective":"english"}]}}],"gap":{"frame":{"before":"Olia shows ","after":" to everyone."},"phrase":{"noun":"book"},"takes_part":false,"lead_in":{"before":"Olia opens ","after":"."},"stand_in":{"noun":"dictionary","adjective":"useful"}}},"to_come":[{"lines":[{"frame":{"before":"Grace hands Olia ","after":"."},"topic":{"one":{"noun":"wool"}}}],"gap":{"frame":{"before":"Olia puts ","after":" on her desk."},"phrase":{"noun":"wool"},"takes_part":false,"lead_in":{"before":"Grace hands Olia ","after":"."},"stand_in":{"noun":"cardboard"}}}],"verdicts":["right","right","right","right","right","right"]},"revisits_since_story":0,"deck":{"cards":[{"contrast":{"told":{"opening":[{"frame":{"before":"Olia and Grace are in the ","after":"."},"topic":{"place":"classroom"}},{"frame":{"before":"Olia opens ","after":"."},"topic":{"filled":["an",{"noun":"book","adjective":"english"}]}}],"gap":{"frame":{"before":"Olia shows ","after":" to everyone."},"phrase":{"noun":"book"},"takes_part":false,"lead_in":{"before":"Olia opens ","after":"."},"stand_in":{"noun":"dictionary","adjective":"useful"}}},"retold":{"opening":[{"frame":{"before":"Olia and Grace are in the ","after":"."},"topic":{"place":"classroom"}},{"frame":{"before":"Olia opens ","after":"."},"topic":{"one":{"noun":"dictionary","adjective":"useful"}}}],"gap":{"frame":{"before":"Olia shows ","after":" to everyone."},"phrase":{"noun":"book"},"takes_part":false,"lead_in":{"before":"Olia opens ","after":"."},"stand_in":{"noun":"dictionary","adjective":"useful"}}}},"due":27,"has_passed_once":false}],"learned":0},"phase":{"explained":["a",true]},"scores":{"meaning":{"right":22,"tried":23},"sound":{"right":7,"tried":7}},"causes":{"noun":0,"situation":0,"slip":1},"focus":"anything"}
