# Reviews

## 2027-01-09, at 43523cc
Three bugs were found. None is in "Copy from", and no verdict was wrong for the curves that were saved. Everything here was seen on the built server, with Chromium for the page. The times were taken with nothing else running.

### Bugs, worst first

**1. In a large lab, a limit can't be lowered, and its tests keep their passes.** It takes far more data than most labs would have, but no more than the app accepts.
- Input: the mirror allows 20 g and Ann 4 g, from 10 to 2,000 Hz. Ann has 100 increases and 5,000 tests of the mirror. Each is log-log, with 100 points at 10 × 200^(i/99) Hz and random strengths, of 3 to 8 g for an increase and 3 to 7 g for a test. Admin lowers the mirror's limit to 2 g.
- Right answer: it's saved, and no test of hers passes any more. SPEC.md says that a saved test loses its pass when a lowered limit excludes it.
- What happened: after 10 s the call got 422, "this needs more CPU time than a request's limit of 10000 ms: nothing was saved, so ask for less at once". The limit stayed at 20 g. Lowering Ann's limit and withdrawing an increase were refused in the same way, and a supervisor can't delete her tests. Another engineer's save waited 9.6 s meanwhile. The list for a supervisor's first screen got 504 after 30 s.
- When one of that many increases ran out, it stopped counting on time. But for the two minutes that were watched, other people's saves often waited 10 s, and the log kept saying "jobs: ends is stuck".
- It also happens with no increases. With 13 engineers who each have 5,000 tests of one part, using the log-log curves in test/largest.mjs, lowering the part's limit got the same 422. With 12 it took 9.4 s.

**2. A paste that isn't two columns is taken for points, with no warning.**
- Input: paste these three spreadsheet columns into a new part's limit. It's a sweep that gives a displacement at the low end and an acceleration above that. Each → is a tab.

      Hz→mm→g
      5→10→
      20→→3
      200→→3

- Right answer: nothing is pasted, as happens when all three cells of a line are filled. The first point has no strength, and NOTES.md says that a paste replaces no points if any line can't be read.
- What happened: the form got 10 g at 5 Hz, and 3 g at 20 and 200 Hz, and that limit was saved. So the 10 mm, which at 5 Hz is about 1 g at most, became 10 g.
- One column goes wrong too. The two lines `1,000` and `2,000` gave 0 g at 1 Hz and 0 g at 2 Hz, though NOTES.md says that a line with a number such as 2,000 can't be read.

**3. The page freezes for a minute or more when an engineer has many increases.**
- Input: the limits and the 100 increases from bug 1, and 100 tests, each with the points of one increase. Ann opens "My limit", then a test, then its form, and changes one strength.
- Right answer: each takes a second or two, since README.md says that a test is charted as it's typed. The server sends that test's report in 0.02 s.
- What happened: the three screens took 41 s, 42 s and 140 s to appear, and the one keystroke froze the tab for 58 s. With 100 linear increases of only 10 points each, the form took 11 s to open and a keystroke 4.6 s. Ten increases of 10 points were fine. The increases have to differ: with 100 identical ones of 100 points, and a test of two, the form took 13 s.

### For the owner to decide
These look deliberate, but could hurt someone.
- **Units in a pasted heading are ignored.** Under "Hz, m/s²", 29.4 became 29.4 g, where 3 g was meant. In a part's limit, that allows nearly ten times too much. Under "kHz, g", 2 became 2 Hz. Should a heading that names another unit refuse the paste?
- **A supervisor can get round "never their own" without anyone's help.** Sue invited a second address of hers as an engineer, gave it 20 g, and passed a test as that account. Should a new account need a second person?
- **Deleting a test takes away an unfinished copy of it, or an increase that was begun from it.** The screen says "There's no such test", and lists what was typed, but it can't be saved. Should the form stay?
- **Nobody can delete the tests of someone who is disabled,** so the parts of those tests can never be deleted either.
- **Parts can have names that look alike.** Beside "Mirror", it accepted the same word with a Cyrillic о, with a full-width Ｍ, and with a blank Braille cell or a control character after it. A test could then be checked against the wrong part's limit.
- **With no TZ setting, the server starts and says nothing about time zones.** On a machine that's set to UTC, an increase in Berlin would then count for an hour or two after its last day.

### What else was tried, and held
- The check, against a separate 40-digit model: 700 random sets of a test, both limits and an increase, with mixed lines, zeros, near touches and the extreme frequencies. No sampled excess of 0.0001 g was unmarked, and each mark had a fault in its first and last 0.1 Hz.
- "Copy from": saving the same copy twice, another supervisor changing the limit or setting the first one meanwhile, coming back to an unfinished form, and sending an unknown source or the engineer themselves.
- Calls for another engineer's data by a stranger and an engineer, calls by someone just demoted or disabled, inviting an address again, and two admins demoting each other at once.
- Killing the server during 516 saves of a limit, restarting it with another ADMIN_EMAIL or a misspelled TZ, and a test's screen left open through an outage.
- Numbers typed in English and German browsers, double clicks under People, and "Trim to fit" and Undo on notched, steep, zero and 100-point curves.
