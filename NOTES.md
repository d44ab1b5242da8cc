# Notes

## Open questions about the spec
None.

## Rules that always hold
Who may do what:
- Nobody sees anything until a supervisor has invited them.
- An engineer sees every part and its limit, and their own limit, increases and tests. They see nobody else's, so they aren't told that their own limit was copied, or from whom.
- A supervisor sees everything. Only a supervisor adds or changes a part, sets an engineer's limit, or grants or withdraws an increase.
- Nobody changes their own limit or their own increases. So a supervisor plans tests under a limit that another supervisor sets.
- Only its engineer changes or deletes a test.
- An admin is a supervisor who also gives out the roles, even to another admin. One admin is always left.
- Wherever a supervisor is shown a name, its email address comes with it, even in an old entry or for someone who is disabled. No reply to an engineer has another person's address.

What passes:
- A test passes just when it's within the part's limit and the engineer's at every frequency that it covers, between the listed points as well as at them. Touching a limit is within it. Otherwise every frequency at fault is marked.
- Each curve is read by its own lines, in any mixture. Between two linear lines the check is exact. Where either is log-log, an excess of under 0.0001 g may be overlooked, and no more.
- Nothing is allowed where a limit has no points. A test fails below a limit's first frequency and above its last, and everywhere if its engineer has neither a limit nor an increase.
- At each frequency, an engineer's limit is the highest of their standing limit and their increases. So an increase can add frequencies, but it never lowers anything, and never lets a test go over a part's limit.
- An increase counts through its last day in the lab's time zone, and for nothing after that.
- A saved test is always judged by the limits as they are now. It loses its pass as soon as they exclude it, and gets it back by itself if they allow it again. Its history shows both changes.
- A test that "passes through" a day keeps its pass through that day and no longer, unless a limit or the test is changed.

What's entered and shown:
- A paste gives exactly the points on its lines, or changes nothing and says why.
- A name or a reason never reorders the text around it, even if it's right-to-left. Outside its field it's drawn without the unseen characters that override, embed or isolate a direction, such as U+202E.

What's kept:
- A curve never parts from its choice of lines. It's judged, charted, listed, copied and recorded with the one that it was saved with, and a change to its lines counts everywhere as a change to its points.
- Every change to a limit is recorded with who made it, when, and what it was, unless the limit goes with a deleted part or a withdrawn invitation. The record has nothing else, and is never edited.
- A copy of a limit is made once, so a later change to either limit leaves the other alone. Its entry names a source only if that was the last person chosen, and it's exactly their standing limit when it's saved.
- Every test's part exists, so a part can't be deleted while it has tests.
- Nobody is taken beyond 5,000 tests or 20 increases in force, even when two requests arrive at once. A form that's refused keeps what was entered and says why, as in "An engineer can have at most 20 increases at once. Withdraw one first." Someone who already has more keeps them all, and those tests can still be edited or deleted, and those increases withdrawn.

## Other rules
Curves and charts:
- A curve has 2 to 100 points, in order of rising frequency. Frequencies go from 0.1 to 20,000 Hz in steps of 0.1, and strengths from 0 to 1,000 g in steps of 0.01. For a sheer step, put two points 0.1 Hz apart.
- Between (f0, g0) and (f1, g1), a log-log curve's strength at f is g0 × (g1/g0)^(log(f/f0) / log(f1/f0)). So from 5 Hz at 0.5 g to 20 Hz at 8 g, it has 2 g at 10 Hz, where a linear one has 3 g.
- A blank form starts as Linear.
- A chart's views are "Linear", "Log" and "Log-log". The last has both axes logarithmic, with 0 g at the bottom edge. Until someone picks a view, a chart that has a log-log curve opens in that one. Every view shows each curve's true shape, and the legend marks the log-log ones.

Verdicts:
- A test has no date, so a verdict says whether it may run now. If a pass rests on an increase, the test says which day is its last.
- The frequencies at fault are rounded outward to 0.1 Hz.
- The worst of a fault, or where a pass comes closest, may lie between points. It's "just below" or "just above" a frequency if its figures hold only on that side. That happens at the edge of an increase, and where a steep one crosses the limit between two tenths of a hertz.
- A test says "Lost its pass" if it has passed at some time since its points or its part were last changed.

Increases:
- An increase needs a reason, and has to go beyond the standing limit somewhere.
- It ends at the midnight that was worked out when it was granted, even if the lab's time zone is changed later. The histories date its end by that midnight, even if the server was down then.

Forms:
- A form for a test, a part, a limit or an increase keeps all that has been entered on that device, until it's saved or canceled, or its person signs out.
- A form that's filled in from a test, or from someone else's limit, doesn't follow a later change to that.

"Copy from":
- It lists by name everyone else on the list of engineers who has a standing limit, including the supervisor who is choosing, and is left out if there's nobody. Choosing someone replaces the form's points and lines with that limit's, without their increases. Choosing "Nobody" leaves the points, and no source is named.
- A copy's entry ends "copied from Bo (bo@example.com)", even if Bo is disabled before or after it's saved. If his invitation is later withdrawn, it ends "copied from someone who never joined", even if that address is invited again.

Pasting:
- A paste of several lines replaces all of a form's points, and leaves its choice of lines alone. Each line is split at its tabs, or else at semicolons, commas or runs of spaces, in that order. Every line, including a heading, has to fill the same two columns and no others. Blank lines and blank columns are ignored.
- The first line is a heading only if it has no digits of any script, and the last words of its two cells are Hz and g, in that order, ignoring case and brackets. Spaces, commas and brackets end a word, and a slash or a hyphen doesn't. If it's neither a heading nor a point, the refusal adds that points must be in Hz and g.
- What may have a thousands mark is refused. That covers a line that could be one number, such as 1,000, 10,100 or 1 050, though 10 100 is 100 g at 10 Hz. It also covers a cell such as 2,000 or 2.000 that could be entered either way, and then the refusal gives both readings instead. If only one could be entered, 1.500 g is read as 1.5, and a line with 1,500 g or 1,250 Hz just isn't a point.
- The refusal is for the first line that's at fault, and for its numbers before its columns. The order and the number of the points are only checked after that.

"Trim to fit":
- A trim keeps the test's lines.
- Where every line of the test and its limits is linear, it follows the lowest of them as closely as points can be entered. It may drop typed points, or offer nothing where a trim with a log-log line would find room.
- Where a log-log line is involved, it keeps the typed points that it can, unless that would take over 100. It offers nothing if it would still take over 100 points, or a log-log zero. It gives up at most 2% or 0.05 g more than it must, whichever is larger, with three exceptions:
  - Within 0.1 Hz of a bend, it may give up any amount.
  - Where a limit is too steep for points 0.1 Hz apart to stay that close, it also gives up what those steps cost.
  - From 0.1 Hz before a sheer step to 0.1 Hz after it, it may give up any amount. That goes for a step up or down or a notch of any depth, in either limit.

Names and people:
- No part can be given another's name, ignoring case, spacing and characters that are meant to be invisible, such as a zero-width space. Two names can still differ by just a control character, a blank Braille cell or a look-alike letter.
- Two people may have the same name, and a filter by engineer keeps them apart. Every admin from the settings is called "Admin", and a name can't be changed once its person has joined.
- Someone who is disabled leaves the list of engineers, but their limit and their tests stay.
