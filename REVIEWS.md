# Reviews

## 2027-01-09, at 36c0c17

I tried the page in Chromium and the simulated browser: choosing a place in a question, a revisit and
at the day's end, double clicks, the keys, full storage, and a save with 2,000 pairs. I checked that
late gaps and revisits are in sight at seven sizes from 360 by 640 to 1366 by 650, and looked at full
pictures. Away from the page, I checked 150,000 stories against rule 9, and opened and played on from
5,541 saves made by six earlier versions. Nothing panicked, and every save opened. A real phone, a
screen reader and a real voice weren't tried.

### Bugs, worst first

**1. *The* is marked wrong when money has come in as coins, or coins as money.**

- Input: on a first visit, press *To school* until a story has both. `Drill()` with
  `choose_place(:street, 5225)` gives one. At "Olia finds money under a bench. Olia picks up ? coins",
  choose *the*, and reply *Yes* to "Has the story told us about these coins before?"
- Right answer: *the* counts, since the coins are the money that she has just found. SPEC.md says that
  where two articles are natural, both count.
- The page counted a miss, and said "It was the situation. They weren't in the story before." It also
  refuses *the* at "Emma drops three coins. Olia picks up a coin. Olia finds ? money under a bench",
  and at "Olia finds money under a bench. Olia picks up ? one-pound coin". In 10,000 street stories,
  277 gaps refused *the* for one of these nouns on the line after the other, though *the* isn't
  natural in all of them.

**2. A story may have no uncountable noun, even when that's her extra practice.**

- Input: on a first visit, answer *an* and *the*. Choose *a* before "money", reply *Yes* to "Can you
  count", and press *Lunch*.
- Right answer: a story with something uncountable (rule 9), which lets her practise the mistake
  (rule 4).
- In 8 of 60 tries there was none. One story's gaps were borshch, clock, borshch, banana, banana,
  strawberries, strawberries, ice cream and cup. New borshch and ice cream accept *a*, so there her
  mistake is marked right. Of 5,000 canteen stories with that practice, 996 had no uncountable. With
  no practice asked for, it was 26% in the canteen, 22% in the bedroom, 21% in the playground and 11%
  in the kitchen. README.md's list of tests allows "or sold in portions", but rule 9 doesn't.

**3. A double click on a place throws away her extra practice.**

- Input: the ticket's case 5, with a double click, at 1280 by 720. On a first visit, choose *a* before
  "apple", and double-click *Lesson*.
- Right answer: the classroom story that she gets has the extra practice in sounds. A double click on
  an answer, *Next* or *Go on* counts once, and rule 10 only gives the practice up if she leaves the
  story, which here she has had no time to read.
- In 16 of 60 tries the story had no word whose spelling misleads. With a single click, all 60 had
  one. At 360 by 720, so did all 60 double clicks.

**4. An old save's pair still calls a dictionary a new book.**

- Input: a save from before 2f49197, such as one made at 98a9eef, with a waiting pair for "Olia shows
  ? book to everyone". When it comes back after "Olia opens a useful dictionary", choose *the*, and
  reply *Yes*.
- Right answer: *the* counts, or that opening isn't shown. Rule 5 says that an opening never brings a
  thing in by another name, and rule 2 covers saved pairs.
- The page counted a miss, and said "It wasn't in the story before." The pair keeps coming back until
  she has twice answered *a book*. Old saves also have *letter* before *poem* or *email*, and *song*
  before *music*. Those made since that commit had no such pair.

### For the owner to decide

1. **Should more verbs be like *spill*?** Choosing nothing is a miss at "Emma tells a story about some
   mice. Olia draws ? mice", and at "Someone spills some paint. Oh no! Olia steps in ? paint". Both
   read as good English to me, but rule 2 lists just five verbs, and no teacher has checked them.
2. **Should a place wait for the pairs that are due?** The ticket says that a press takes her to a new
   story, and rule 10 puts the break first. On Day 6, a pupil with 77% right answered one gap, pressed
   *Lunch*, and had six more gaps before the canteen. So a class won't all get there together.
3. **Should *Go on* at "The end of the day!" always bring the next day?** If a pair comes back first,
   and she presses *Lunch* during it, it's still Day 1 with Olia, as rule 10 says.
4. **Should a wrong press cost her the extra practice?** Rule 10 spends it on the first story that
   begins, even if she leaves that without answering anything.
5. **Are the name tags large enough on a phone?** The ticket asks that each be readable. At 320 pixels
   wide they're whole, but their type is about 6 pixels.

## 2027-01-09, again, at f352e52

I looked where the review above didn't, and didn't repeat its findings. From the 1,088 different pairs
in 15,000 stories, I read the sides that refuse *the*. In Chromium, with mouse, touch and key events,
I checked what's in sight after an answer, from 320 by 568 to 1536 by 730 and on a phone held
sideways. I also tried dark mode, 330 double taps, the keys after a click elsewhere, two tabs, Back,
blocked storage, a double click and a held Enter on *Start over*, and searching and sorting *Words* in
Ukrainian. Nothing panicked, and no saved progress was lost. A real phone, a screen reader and a
working voice weren't tried, and what's natural English is my own judgement.

### Bugs, worst first

**1. *The rubbish* is marked wrong after she has picked up a dropped glove.**

- Input: in the playground, at "Olia picks up the rubbish. Sam puts ? rubbish in a big bag", choose
  *nothing*. `Drill()` with `choose_place(:playground, 1)` has that as its sixth gap. When the pair
  comes back as "Olia picks up a glove. Sam puts ? rubbish in a big bag", choose *the*, and reply *Yes*.
- Right answer: *the* counts, or that opening isn't shown. The glove can be read as the rubbish, just
  as cardboard and wood can, which the page keeps out of this opening. Rule 5 says that an opening
  never brings a thing in by another name, and SPEC.md that both natural articles count.
- The page counted a miss, and said "It was the situation. It wasn't in the story before." Every
  opening that makes *rubbish* new has the glove, including "Someone drops a glove. Olia picks up ?
  rubbish".

**2. On a small phone, the page scrolls past the tip about the sound.**

- Input: on a first visit at 320 by 640, with touch, tap *a* before "apple".
- Right answer: she sees that her answer was wrong, and the tip from its beginning. It's all that
  rule 3 gives her for this mistake, and the ticket's case 5 has her see it.
- The page jumped down to *Next* and the scores. Her crossed-out answer, "Nearly!" and the top of the
  tip's first line were above the screen. At 320 by 568, only its last line, "кажемо an.", was left.
  At 740 by 330 none of it was, and a right answer's "Yes!" was often out of sight too. At 360 by 640
  the whole tip shows.

### For the owner to decide

1. **Should older pairs get more room in a break?** Rule 6 says that a pair comes back 15 gaps after a
   pass, but two new misses leave room for just one older pair. I played 20 pupils at each level for
   ten days, away from the page. With 80% right, a pair that came back on Day 10 had typically waited
   363 gaps since its pass, with 70 waiting and 34 learned. With 70% right it was 575 gaps, 139 waiting
   and 17 learned, and with 90% it was 27 gaps. So those who need a second look most wait longest.
2. **Should the story stay in sight during the question?** At 360 by 640, the gap's sentence had
   scrolled off the top at 36 of 38 questions, including "Has the story told us about this apple
   before?" Unless she scrolls back, she replies from memory, and that decides the cause.
3. **Should *Words* say "a clock" under "The first time"?** It says the same of *door*, *teacher* and
   *head teacher*, but every story accepts only *the* for these four the first time. A pupil who looks
   up the first story's last gap gets a miss.
4. **Should a new sentence be announced to a screen reader?** After *Next*, the focus goes to a group
   named "What goes in the gap?", and the sentence is in neither that nor a live region.
5. **Should the page say when it can't speak?** In a Chromium with no voices, the buttons for listening
   are drawn, and pressing one fails with no message. The tip still says "Now listen".
6. **Should the notice about saving keep clear of the buttons?** With storage blocked, at 360 by 640,
   "Your changes couldn't be saved on this device" covers all four answers until she presses *Dismiss*.
   It has no Ukrainian.
7. **Should one fork look like one,** as a glove and a pancake now do? It's drawn as a knife and fork.
8. **Should a slow second tap count?** Quick double taps counted once. With 0.4 seconds between taps,
   at 390 by 750, the second tap on *Next* answered the next gap after 8 of 29 explanations.
