# Reviews

## 2027-01-09, at 36c0c17

I tried the page in Chromium and the simulated browser: choosing a place in a question, a revisit and
at the day's end, double clicks, the keys, full storage, and a save with 2,000 pairs. I checked that
late gaps and revisits are in sight at seven sizes from 360 by 640 to 1366 by 650, and looked at full
pictures. Away from the page, I checked 150,000 stories against rule 9, and opened and played on from
5,541 saves made by six earlier versions. Nothing panicked, and every save opened. A real phone, a
screen reader and a real voice weren't tried.

### Bugs, worst first

**1. *The* is marked wrong when money has come in as coins, or coins as money.**

- Input: on a first visit, press *To school* until a story has both. `Drill()` with
  `choose_place(:street, 5225)` gives one. At "Olia finds money under a bench. Olia picks up ? coins",
  choose *the*, and reply *Yes* to "Has the story told us about these coins before?"
- Right answer: *the* counts, since the coins are the money that she has just found. SPEC.md says that
  where two articles are natural, both count.
- The page counted a miss, and said "It was the situation. They weren't in the story before." It also
  refuses *the* at "Emma drops three coins. Olia picks up a coin. Olia finds ? money under a bench",
  and at "Olia finds money under a bench. Olia picks up ? one-pound coin". In 10,000 street stories,
  277 gaps refused *the* for one of these nouns on the line after the other, though *the* isn't
  natural in all of them.

**2. A story may have no uncountable noun, even when that's her extra practice.**

- Input: on a first visit, answer *an* and *the*. Choose *a* before "money", reply *Yes* to "Can you
  count", and press *Lunch*.
- Right answer: a story with something uncountable (rule 9), which lets her practise the mistake
  (rule 4).
- In 8 of 60 tries there was none. One story's gaps were borshch, clock, borshch, banana, banana,
  strawberries, strawberries, ice cream and cup. New borshch and ice cream accept *a*, so there her
  mistake is marked right. Of 5,000 canteen stories with that practice, 996 had no uncountable. With
  no practice asked for, it was 26% in the canteen, 22% in the bedroom, 21% in the playground and 11%
  in the kitchen. README.md's list of tests allows "or sold in portions", but rule 9 doesn't.

**3. A double click on a place throws away her extra practice.**

- Input: the ticket's case 5, with a double click, at 1280 by 720. On a first visit, choose *a* before
  "apple", and double-click *Lesson*.
- Right answer: the classroom story that she gets has the extra practice in sounds. A double click on
  an answer, *Next* or *Go on* counts once, and rule 10 only gives the practice up if she leaves the
  story, which here she has had no time to read.
- In 16 of 60 tries the story had no word whose spelling misleads. With a single click, all 60 had
  one. At 360 by 720, so did all 60 double clicks.

**4. An old save's pair still calls a dictionary a new book.**

- Input: a save from before 2f49197, such as one made at 98a9eef, with a waiting pair for "Olia shows
  ? book to everyone". When it comes back after "Olia opens a useful dictionary", choose *the*, and
  reply *Yes*.
- Right answer: *the* counts, or that opening isn't shown. Rule 5 says that an opening never brings a
  thing in by another name, and rule 2 covers saved pairs.
- The page counted a miss, and said "It wasn't in the story before." The pair keeps coming back until
  she has twice answered *a book*. Old saves also have *letter* before *poem* or *email*, and *song*
  before *music*. Those made since that commit had no such pair.

### For the owner to decide

1. **Should more verbs be like *spill*?** Choosing nothing is a miss at "Emma tells a story about some
   mice. Olia draws ? mice", and at "Someone spills some paint. Oh no! Olia steps in ? paint". Both
   read as good English to me, but rule 2 lists just five verbs, and no teacher has checked them.
2. **Should a place wait for the pairs that are due?** The ticket says that a press takes her to a new
   story, and rule 10 puts the break first. On Day 6, a pupil with 77% right answered one gap, pressed
   *Lunch*, and had six more gaps before the canteen. So a class won't all get there together.
3. **Should *Go on* at "The end of the day!" always bring the next day?** If a pair comes back first,
   and she presses *Lunch* during it, it's still Day 1 with Olia, as rule 10 says.
4. **Should a wrong press cost her the extra practice?** Rule 10 spends it on the first story that
   begins, even if she leaves that without answering anything.
5. **Are the name tags large enough on a phone?** The ticket asks that each be readable. At 320 pixels
   wide they're whole, but their type is about 6 pixels.
