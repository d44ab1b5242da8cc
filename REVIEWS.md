# Reviews
Bugs 1, 2 and 4 to 6 below have since been fixed, and so have the units in a pasted heading. An engineer may now have 20 increases at most, which bounds bug 3. The owner has settled the other questions as the app behaves today. README.md gives the size at which a part's limit can still be refused.

## 2027-01-09, at 43523cc
Three bugs were found. None is in "Copy from", and no verdict was wrong for the curves that were saved. Everything here was seen on the built server, with Chromium for the page. The times were taken with nothing else running.

### Bugs, worst first

**1. In a large lab, a limit can't be lowered, and its tests keep their passes.** It takes far more data than most labs would have, but no more than the app accepts.
- Input: the mirror allows 20 g and Ann 4 g, from 10 to 2,000 Hz. Ann has 100 increases and 5,000 tests of the mirror. Each is log-log, with 100 points at 10 × 200^(i/99) Hz and random strengths, of 3 to 8 g for an increase and 3 to 7 g for a test. Admin lowers the mirror's limit to 2 g.
- Right answer: it's saved, and no test of hers passes any more. SPEC.md says that a saved test loses its pass when a lowered limit excludes it.
- What happened: after 10 s the call got 422, "this needs more CPU time than a request's limit of 10000 ms: nothing was saved, so ask for less at once". The limit stayed at 20 g. Lowering Ann's limit and withdrawing an increase were refused in the same way, and a supervisor can't delete her tests. Another engineer's save waited 9.6 s meanwhile. The list for a supervisor's first screen got 504 after 30 s.
- When one of that many increases ran out, it stopped counting on time. But for the two minutes that were watched, other people's saves often waited 10 s, and the log kept saying "jobs: ends is stuck".
- It also happens with no increases. With 13 engineers who each have 5,000 tests of one part, using the log-log curves in test/largest.mjs, lowering the part's limit got the same 422. With 12 it took 9.4 s.

**2. A paste that isn't two columns is taken for points, with no warning.**
- Input: paste these three spreadsheet columns into a new part's limit. It's a sweep that gives a displacement at the low end and an acceleration above that. Each → is a tab.

      Hz→mm→g
      5→10→
      20→→3
      200→→3

- Right answer: nothing is pasted, as happens when all three cells of a line are filled. The first point has no strength, and NOTES.md says that a paste replaces no points if any line can't be read.
- What happened: the form got 10 g at 5 Hz, and 3 g at 20 and 200 Hz, and that limit was saved. So the 10 mm, which at 5 Hz is about 1 g at most, became 10 g.
- One column goes wrong too. The two lines `1,000` and `2,000` gave 0 g at 1 Hz and 0 g at 2 Hz, though NOTES.md says that a line with a number such as 2,000 can't be read.

**3. The page freezes for a minute or more when an engineer has many increases.**
- Input: the limits and the 100 increases from bug 1, and 100 tests, each with the points of one increase. Ann opens "My limit", then a test, then its form, and changes one strength.
- Right answer: each takes a second or two, since README.md says that a test is charted as it's typed. The server sends that test's report in 0.02 s.
- What happened: the three screens took 41 s, 42 s and 140 s to appear, and the one keystroke froze the tab for 58 s. With 100 linear increases of only 10 points each, the form took 11 s to open and a keystroke 4.6 s. Ten increases of 10 points were fine. The increases have to differ: with 100 identical ones of 100 points, and a test of two, the form took 13 s.

### For the owner to decide
These look deliberate, but could hurt someone.
- **Units in a pasted heading are ignored.** Under "Hz, m/s²", 29.4 became 29.4 g, where 3 g was meant. In a part's limit, that allows nearly ten times too much. Under "kHz, g", 2 became 2 Hz. Should a heading that names another unit refuse the paste?
- **A supervisor can get round "never their own" without anyone's help.** Sue invited a second address of hers as an engineer, gave it 20 g, and passed a test as that account. Should a new account need a second person?
- **Deleting a test takes away an unfinished copy of it, or an increase that was begun from it.** The screen says "There's no such test", and lists what was typed, but it can't be saved. Should the form stay?
- **Nobody can delete the tests of someone who is disabled,** so the parts of those tests can never be deleted either.
- **Parts can have names that look alike.** Beside "Mirror", it accepted the same word with a Cyrillic о, with a full-width Ｍ, and with a blank Braille cell or a control character after it. A test could then be checked against the wrong part's limit.
- **With no TZ setting, the server starts and says nothing about time zones.** On a machine that's set to UTC, an increase in Berlin would then count for an hour or two after its last day.

### What else was tried, and held
- The check, against a separate 40-digit model: 700 random sets of a test, both limits and an increase, with mixed lines, zeros, near touches and the extreme frequencies. No sampled excess of 0.0001 g was unmarked, and each mark had a fault in its first and last 0.1 Hz.
- "Copy from": saving the same copy twice, another supervisor changing the limit or setting the first one meanwhile, coming back to an unfinished form, and sending an unknown source or the engineer themselves.
- Calls for another engineer's data by a stranger and an engineer, calls by someone just demoted or disabled, inviting an address again, and two admins demoting each other at once.
- Killing the server during 516 saves of a limit, restarting it with another ADMIN_EMAIL or a misspelled TZ, and a test's screen left open through an outage.
- Numbers typed in English and German browsers, double clicks under People, and "Trim to fit" and Undo on notched, steep, zero and 100-point curves.

## 2027-01-09, a second review, at b5e7cb5
This one looked where the first didn't, and left its three bugs alone. The code hasn't changed since, so they're still open. Three more were found, and none gives a wrong verdict for a saved test. Each was seen on the built server in Chromium.

### Bugs, worst first

**4. "Trim to fit" offers nothing for a linear test under a deep step in a log-log limit.**
- Input: Ann may use 20 g from 10 to 2,000 Hz. The part's limit is log-log: 20 g at 10 Hz, 20 g at 100 Hz, 0.2 g at 100.1 Hz and 0.2 g at 2,000 Hz. Her test is linear, 3 g at 10 Hz and 3 g at 2,000 Hz. She presses "Trim to fit".
- Right answer: a trimmed test. The owner's ticket says that "under a very steep limit, it should still offer a test", and so does NOTES.md, which also says to enter a sheer step in this way. Four points will do: 3 g at 10 and 99.9 Hz, and 0.2 g at 100 and 2,000 Hz. That test passes, and gives up strength only within 0.1 Hz of the step.
- What happened: "This test can't be trimmed to fit, so change its points by hand." A stronger test, of 5 g, was trimmed under the same limit. So was the 3 g one, once it was log-log or the limit was linear.
- It also happens with a notch, and with the step in the engineer's limit. Calling `trimmed` on 4,800 flat tests under log-log steps and notches with round figures gave no offer for 485. All of those tests were linear, and their steps, up or down, were of 100 to 1 or more.

**5. A paste drops its first point, with no warning, if that's in full-width digits.** A Japanese or Chinese keyboard can type those.
- Input: the mirror allows 8 g and Ann 4 g. She pastes these lines into a test of it. Each → is a tab.

      １０→９
      20→1
      30→1

- Right answer: it's read as 9 g at 10 Hz, or else nothing is pasted, as happens when such a line comes second. NOTES.md says that only a first line with no digits is skipped.
- What happened: the form got just the last two points, and said "Passes".

**6. A test's name can make a supervisor's screen show an address backward.**
- Input: Ann names a test "Sweep", followed by U+202E, the right-to-left override, which doesn't show. Admin types a limit that would take its pass. Separately, Admin grants an increase from such a test, and keeps the reason that's filled in.
- Right answer: "Sweep · Mirror · Ann (ann@example.com)" in the preview, and "For Sweep · granted by Admin (admin@example.com)" among her increases. NOTES.md says that a supervisor can always tell which account a test or a change belongs to.
- What happened: they're drawn as "Sweep(moc.elpmaxe@nna) Ann · rorriM ·" and "For Sweep(moc.elpmaxe@nimda) Admin yb detnarg ·". The limit's history was unaffected. An ordinary Hebrew name upsets the preview too: with a part called "2000 bracket", it's drawn between the "2000" and the "bracket".

### For the owner to decide
These look deliberate, or come from Stet's own parts, but could hurt someone.
- **Renaming a part is in no history.** Admin renamed "Glass" (2 g) to "Glass old", and "Axle" (50 g) to "Glass". Ann's 4 g test of the axle then read "Glass" and "Passes", and neither its history nor the part's showed a change. Should a new name be recorded?
- **The preview is silent about a pass that becomes temporary.** Ann had an increase that ended that night. Lowering her standing limit below her test said "No saved test would lose or gain a pass", though the test then passed only until midnight. The form does say that her increases stay in force. Should the preview list such tests?
- **Over plain HTTP, a second tab takes the first one's unfinished form.** That's README.md's set-up for a local network. Opening "Plan a test" in a second tab emptied the form in the first, and Cancel in the second then erased it for good. On localhost, each tab kept its own.
- **Back can show a pass that the page has already seen lost.** Ann's test said "Lost its pass", her network went down, and she pressed Back. The list said "Passes", under "Each is checked against the limits as they stand right now", with a notice that the page couldn't be brought up to date. On a slow line, Back to a test showed its old pass until the reply came. Should an old verdict be hidden?
- **Where every line is linear, a trim does less than NOTES.md seems to promise.** It offered nothing for a 100-point test that went between 3.00 and 3.05 g and needed one notch, but gave 7 points once the limit was log-log. It also dropped the typed points at 50, 100 and 200 Hz from a flat test that it notched at 505 Hz. Are "It keeps the typed points that it can" and the rule on 100 points meant for linear trims too?
- **A trim can leave next to nothing, and says only "The test has been trimmed to fit."** A sweep from 10 to 2,000 Hz became one from 100 to 200 Hz, and under a limit of 0 g it became a test of 0 g. Both then pass. Should it say when frequencies were cut off?
- **Someone who is demoted can still read a limit in their unfinished form.** Di chose Cy under "Copy from" and was then made an engineer. The form's screen still listed Cy's name, address and points for her, even after a reload.
- **Nobody is told when an invitation can't be delivered.** The relay refused one address, the call had already succeeded, and only the server's log said so.
- **Signing out with an unfinished form says "A change made by the previous account may or may not have been saved",** though nothing was sent and the form has been erased.
- **The lists and the legend leave out the year.** On January 9, a pass that ended that night and one that lasted another year both read "Passes through Jan 9".

### What else was tried, and held
- Trimming 2,979 random tests with mixed lines, steps and increases, which is how bug 4 was found. No offer with a log-log line gave up more than NOTES.md allows. With 100-point curves, a trim or a keystroke took about a second at most.
- The words for 5,754 random faults against dense samples, the chart's shapes for stray values in all three views, and its readings under a real pointer.
- The Lines field after "Copy from", Discard, "Use theirs", Back and someone else's change. Kept forms against later lowerings, two tabs on one form, and jumping through the history from one test's form to another's.
- The Part field with half-typed, look-alike and renamed parts. Sorting and searching the tables, 4,000 tests in a preview, 2,000 parts, 160 people and nine open tabs.
- Numbers in French, Swedish, Swiss, South African, Thai and Arabic browsers, a one-line paste, a phone, and the print layout of a 60-point test.
- Every last day for a year in five awkward time zones, and two increases running out at the lab's midnight, on the real clock, with seven screens open.
- A session that ends with someone else signing in, restarts after the first admin is demoted or disabled, a second server on the same data, a journal cut short, and bad addresses among good invitations.
