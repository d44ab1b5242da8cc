# Notes

## Open questions about the spec
None.

## Rules that always hold
Who may do what:
- Nobody sees anything until a supervisor has invited them.
- An engineer sees every part and its limit, their own limit and increases, and their own tests. They see nobody else's limit or tests, so they aren't told that their own limit was copied, or from whom.
- A supervisor sees everything, and sets the limits. They can plan tests too, under a limit that another supervisor sets.
- A supervisor can always tell which account a limit, a test or a change belongs to. Wherever they're shown a name, its email address comes with it, even in an old entry or for someone who is disabled.
- An engineer sees names alone. No reply to an engineer has another person's email address.
- An admin is a supervisor who also gives out the roles. Admins may demote or disable each other, and one is always left.
- Only a supervisor adds or changes a part, sets an engineer's limit, or grants or withdraws an increase.
- Nobody changes their own limit or their own increases, not even a supervisor. That goes by account, and no change needs a second approval.
- Only its engineer changes or deletes a test.

What passes:
- A test passes only if it's within the part's limit and the engineer's at every frequency that it covers, between the listed points as well as at them. Touching a limit is within it.
- Each curve is read by its own lines, in any mixture. Between two linear lines the check is exact. Where either is log-log, an excess of under 0.0001 g may be overlooked, and no more. A test that's within both limits everywhere always passes.
- Nothing is allowed where a limit has no points. A test fails below a limit's first frequency and above its last, and everywhere if its engineer has neither a limit nor an increase.
- A test that doesn't pass has every frequency at fault marked, apart from an excess that may be overlooked.
- An increase raises only its engineer's limit. It never lets a test go over a part's limit, and never lowers anything.
- An increase counts for nothing once its last day is over in the lab's time zone.
- A test that "passes through" a day keeps its pass through that day and no longer, unless a limit or the test is changed.
- A saved test is always judged by the limits as they are now. It loses its pass as soon as a lowered limit, or the end of an increase, excludes it. The pass comes back by itself if the limits allow the test again, and its history shows both changes.

What's entered and shown:
- A paste gives exactly the points on its lines, or changes nothing and says why.
- On every screen, a name or a reason never reorders the text around it. Right-to-left names are allowed.

What's kept:
- A curve never parts from its choice of lines. It's judged, charted, copied and recorded with the one that it was saved with.
- Every change to a limit is recorded with who made it, when, and what it was, unless the limit goes with a deleted part or a withdrawn invitation. The record has nothing else, and is never edited.
- An entry says that a limit was copied from someone only if they were chosen, and it was exactly their standing limit when it was saved.
- A copy of a limit is made once. It changes nobody else's limit, and a later change to either limit leaves the other alone.
- Every test's part exists.
- No save takes anyone beyond 5,000 tests, even when two arrive at once. That goes for supervisors too. Someone who already has more keeps them all, and can edit and delete them.
- No grant takes anyone beyond 20 increases in force, even when two arrive at once. One that has ended or been withdrawn doesn't count. Someone who already has more keeps them all, and they can be withdrawn.

## Other rules
- Every limit, increase and test has "Lines", which are "Linear" or "Log-log" for the whole curve. Between (f0, g0) and (f1, g1), a log-log curve's strength at f is g0 × (g1/g0)^(log(f/f0) / log(f1/f0)). So from 5 Hz at 0.5 g to 20 Hz at 8 g, it has 2 g at 10 Hz, where a linear one has 3 g.
- A blank form starts as Linear. So is whatever was saved before there was a choice, including history entries and unfinished forms.
- A log-log curve can't have 0 g.
- Changing only the lines counts as changing the points: for who may do it, previews, histories, "Lost its pass" and forms that are open elsewhere. Every table of points says which lines it has.
- Strength is peak acceleration, in g.
- A curve has 2 to 100 points, in order of rising frequency. Frequencies go from 0.1 to 20,000 Hz in steps of 0.1, and strengths from 0 to 1,000 g in steps of 0.01. For a sheer step, put two points 0.1 Hz apart.
- The frequencies at fault are rounded outward to 0.1 Hz.
- The worst of a fault, or where a pass comes closest, may lie between points. It's "just below" or "just above" a frequency if its figures hold only on that side. That happens at the edge of an increase, and where a steep one crosses the limit between two tenths of a hertz.
- An engineer may have several increases. At each frequency, the highest of those and their standing limit counts, so an increase can also add frequencies.
- A grant to someone who has 20 is refused with "An engineer can have at most 20 increases at once. Withdraw one first.", and its form keeps what was entered.
- With 20 increases and 5,000 tests, a lowering or a withdrawal is saved. Several such engineers on one part may be too much, and README.md gives the size.
- An increase needs a reason, has to go beyond the standing limit somewhere, and lasts a year at most. It includes its last day.
- An increase or a copy that's begun from a test has the points and the lines that the test had when the form was opened, even if its engineer changes them meanwhile.
- Lowering a standing limit leaves the increases in force. An increase can't be edited, only withdrawn and granted again.
- "Copy from", on the form for a standing limit, lists by name everyone else on the list of engineers who has one, including the supervisor who is choosing. It's left out if there's nobody.
- Choosing someone there replaces the form's points and lines with their standing limit's, without their increases. The form doesn't follow a later change to their limit, and nothing is saved until "Save limit".
- The last person chosen counts, even if they've been disabled since, and nobody does if the choice is put back to "Nobody", which leaves the points as they are. If what's saved isn't exactly their standing limit at that moment, it's saved with an ordinary entry. Saving the limit that the engineer already has adds no entry.
- A copy's entry ends "copied from Bo (bo@example.com)", even once Bo is disabled. If his invitation is withdrawn, it ends "copied from someone who never joined", even if that address is invited again.
- An increase ends at the midnight that was worked out when it was granted, even if the lab's time zone is changed later.
- An increase that runs out is dated by its own midnight in the histories, even if the server was down then.
- A test has no date, so a verdict says whether it may run now. If a pass rests on an increase, the test says which day is its last.
- A test that doesn't pass can still be saved.
- A test says "Lost its pass" if it has passed at some time since its points or its part were last changed.
- A part can't be deleted while it has tests. No part can be given another's name, ignoring case, spacing and characters that don't show.
- A name or a reason is saved as it was typed. Outside its field it's drawn without the unseen characters that override, embed or isolate a direction, such as U+202E.
- Two people may have the same name, and a filter by engineer keeps them apart. Every admin from the settings is called "Admin", and a name can't be changed once its person has joined.
- Invitations and changes of role aren't in any history.
- Someone who is disabled leaves the list of engineers, but their limit and their tests stay, and so do the parts of those tests.
- A paste of several lines replaces all of a form's points, or none of them if any line can't be read, and leaves the choice of lines alone. One can't be read if it has a number such as 2,000 or 2.000 that could be entered as two or as two thousand, and the refusal names the first one with both readings. If only one reading could be entered, as with 1,250 Hz or 1,500 g, the refusal says just that the line isn't a point, though 1.500 g is read as 1.5.
- A paste's first line is skipped as a heading only if it has no digits of any script, and the last words of its two cells are Hz and g, in that order, ignoring case and brackets. Spaces, commas and brackets end a word, and a slash or a hyphen doesn't. Any other first line has to be a point, or the refusal names line 1 and says that points must be in Hz and g. If it's a point with a number that could be read two ways, the refusal gives those readings instead. Nothing is converted.
- Every line of a paste, including its heading, has to fill the same two columns and no others. A blank line is ignored, and so is a column that's blank on every line. Each line is split at its tabs, or else at semicolons, commas or runs of spaces, in that order.
- A line that's just a number with a thousands comma, such as 1,000 or 10,100, can't be read. Nor can one such as 1 000 or 1 050, though 10 100 is 100 g at 10 Hz.
- A form for a test, a part, a limit or an increase keeps what has been entered on that device, including whom a limit is copied from, until it's saved or canceled, or its person signs out.
- "Trim to fit" keeps the test's lines. Where a log-log line is involved, it gives up at most 2% or 0.05 g more than it must, whichever is larger, except within 0.1 Hz of a bend or a step. If that would take over 100 points, or a log-log zero, it offers nothing. It keeps the typed points that it can, unless that would take over 100. Where a limit is too steep for points 0.1 Hz apart to stay that close, it still offers a test, and what those steps cost counts as what it must give up. That includes a step up or down or a notch of any depth, in either limit, where it may give up any amount from 0.1 Hz before the step to 0.1 Hz after it.
- A chart's views are "Linear", "Log" and "Log-log". The last has both axes logarithmic, with 0 g at the bottom edge. Until someone picks a view, a chart that has a log-log curve opens in that one. Every view shows each curve's true shape, and the legend marks the log-log ones.
