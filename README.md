# Limits on the Shaker

A vibration lab shakes parts on a powered table, and a careless test can wreck a prototype. This web app checks a planned test before it's run. Supervisors set a limit for each part and each engineer, as points of frequency and greatest strength joined by lines. Strength is peak acceleration, in g. An engineer enters a test in the same way. As they type, the app charts it against both limits, and either passes it or marks the frequencies at fault.

## Checking a first test
You need Stet, and Node 22.15 or later. In this folder, start the server with an admin:

    ADMIN_EMAIL=you@example.com ADMIN_PASSWORD=a-long-password stet run

1. When it prints `ready 8080`, open http://127.0.0.1:8080 and sign in with that address and password.
2. Under Parts, press "Add a part" and name it Mirror. Enter these five points, with "Add a point" for the last three, and press "Save part". The mirror is weak around 110 Hz.

   | Frequency, Hz | 10 | 80 | 110 | 140 | 200 |
   |-|-|-|-|-|-|
   | Strength, g | 8 | 8 | 2 | 8 | 8 |

3. Nobody can set their own limit, so you need an engineer. Under People, invite Ann at ann@example.com. No mail is set up, so the server prints her link in the terminal.
4. Under Engineers, choose Ann and press "Set limit". Enter 6 g at 10 Hz and 6 g at 200 Hz, and press "Save limit".
5. Sign out, open Ann's link, choose a password such as another-password, and sign in as her.
6. Press "Plan a test", name it Sweep, and choose Mirror as its part. Enter 4 g at 20 Hz and 4 g at 180 Hz. Both points are within the limits, but the line between them isn't. The chart marks that in red, and the page says:

       Doesn't pass
       100–120 Hz   Over the part's limit   Worst at 110 Hz: 4.00 g, where 2.00 g is allowed.

7. Press "Trim to fit", and then "Save test". The page now says **Passes**, and the test has these points:

   | Frequency, Hz | 20 | 100 | 110 | 120 | 180 |
   |-|-|-|-|-|-|
   | Strength, g | 4 | 4 | 2 | 4 | 4 |

Ctrl-C stops the server, and what you saved stays in data/.

## What else it does
- Each limit, increase and test has linear or log-log lines, in any mixture.
- A supervisor can grant an engineer an increase until a date, for a year at most, and up to 20 at once. It stays in force until it ends or is withdrawn, even if their standing limit is lowered.
- A test can be saved whether or not it passes. It's judged again whenever a limit changes.
- Points can be pasted from two columns of a spreadsheet.
- A supervisor can copy one engineer's standing limit to another. Its history tells supervisors, but not engineers, where it came from.
- Before saving a limit, a supervisor sees which saved tests would lose or gain a pass.
- Open screens follow each change, and every limit and test has a history of who changed what.
- A supervisor sees an email address with each name, so people who share one can be told apart.

[NOTES.md](NOTES.md) has the rest of the rules.

## What a lab should know
- **Between two linear lines the check is exact. Where either is log-log, an excess of under 0.0001 g may be overlooked, and no more.** Being within a limit or touching it is never a fault.
- **A paste with no heading is taken as Hz and g.** A heading has to name those units, and nothing is converted. The line `10,5` is 10 Hz and 5 g, and not ten and a half.
- A trim can cut off frequencies without saying so. If the part's limit covers only 100 to 200 Hz, so does the trimmed test, so read its points before you save it.
- With no network, Back can show an old pass, under a notice that the page couldn't be brought up to date.
- Over plain HTTP, as on a local network, a second tab takes the first one's unfinished form. Over HTTPS or on localhost, each tab keeps its own.
- Renaming a part is in no history, and nor are invitations and changes of role.
- With 20 increases of 100 points, a keystroke in a test's form takes about 4 s.
- The rules go by accounts. So a supervisor or an admin with a second address can set a limit for themselves, though the history shows other supervisors that address.
- An open test's "As of" time can show an engineer when someone has saved something, though not who or what.

## What's proved and what's tested, in short
Stet proves a claim for every input, where a test only tries some.

- **It's proved** that, with linear lines, a test passes exactly when it's within both limits at every frequency, and that every fault is marked. It's also proved that an increase never overrides a part's limit, that the server judges a saved test by the limits as they are now, that nobody changes their own account's limit, and that changes to limits are recorded truthfully.
- **It's checked on every call** that a trimmed test passes, and is nowhere stronger than the one that was typed.
- **It's only tested** that log-log lines are compared correctly, and that a trim takes off little more than it must. The same goes for pasting, previews, tests' histories, accounts, old data, and all that the page draws.

The next three sections give the details and the exceptions. These two commands check all of it:

    stet prove --thorough
    stet test --thorough --scripts    # some of these open Chromium

## What's proved
**Whether a test is within a limit is proved only where both have linear lines.** Where either is log-log, comparing the two lines is only tested, and the proofs below take that comparison's word for what's "within".

For any curves that can be entered:
- A test passes if it's within the part's limit and the engineer's at every frequency, between the points too, and otherwise it doesn't. The check never panics.
- Every frequency at fault is marked, and every marked step of 0.1 Hz has a fault against the limit that it names.
- No point of a test that passes is outside the part's frequencies. If the test and the part's limit are linear, none is stronger than the part's strongest.
- An increase never lets a test go over a part's limit. It never takes the pass from a test that's within the standing limit.
- A test that "passes through" a day passes on each day up to that one and on none after it, if nothing is changed. One that passes with no such day goes on passing.

For each answer that the server gives, taking Stet's store and time zones on trust. It isn't proved that the server does answer, and in a very large lab it can refuse to change a part's limit (How large a lab can be, below).
- A saved test is reported as passing exactly when it's within the limits as they are now: the part's, and its engineer's with the increases that haven't ended. The last day of its pass follows from those increases. That holds for the test's own screen and for every list.
- A test's own screen is sent the saved curves, and the marks for those.
- Each list of tests has all those that it's about and the user may see, and no others. An engineer may see only their own.
- A limit, an increase or a test is saved with the points and lines that its form sent, and a test with the part that was sent. Saving one changes no other of its kind.
- A standing limit is recorded as copied from someone exactly when the form sent them as its choice, their invitation hasn't been withdrawn, and the points and lines are their standing limit at that moment.
- Saving a standing limit changes no increase. Saving the one that the engineer already has changes no limit or history.
- The history of a limit never tells an engineer that it was copied.
- Withdrawing an increase removes that one, and no other.
- The limits that are sent for the parts, or for one engineer, are the saved ones, with just the increases that haven't ended. The list of all the engineers' limits, which "Copy from" copies from, is only tested.
- A new increase's last day is from today to a year ahead. It ends as soon as that day is over in the lab's time zone, in any year from 1 to 9997.
- The check on who may read an engineer's limits and tests admits only that engineer and supervisors.
- An engineer who asks for the list of email addresses is given none.
- One engineer's standing limit makes no difference to what another is told about an engineer, their own limit, a test or a row of a list, even in a refusal. This says nothing of timing.

For every change that the server can save, by any route or job:
- Only a supervisor changes a part. Only a supervisor sets a limit, grants an increase or ends one early, and never their own. Only its engineer saves or deletes a test.
- Each change to a limit is recorded with the right person, time, cause, points and lines, and an increase's last day and reason. The exception is a limit that's removed with its part or its person. No entry is added without its change, and none is ever edited. Reading the entries back for a history is only tested.
- A new entry is recorded as copied only if it's for a standing limit, and the person whom it names had exactly those points and lines, and still has them once it's saved.
- An increase is never edited. Each limit and increase is kept under its own engineer, and every test's part exists.
- Nobody gains a test that takes them beyond 5,000.
- Nobody gains an increase that takes them beyond 20 in force. That holds because each grant counts them and refuses. The count itself is only tested.

## What's checked at run time
- A curve is refused if it has both kinds of lines, or is log-log and has 0 g.
- A trimmed test is offered only if it passes, and is nowhere stronger than the one that was typed, apart from the 0.0001 g that may be overlooked with log-log lines. The claim on `trimmed` holds because that's checked on every call.
- A change is refused if it saves an increase that doesn't end with its last day, or lasts over a year. That rule isn't told the lab's time zone, so it allows for any real one.
- A change is refused if it edits a test's history, gives a part another's name, or has an engineer set someone else's name.

## What's only tested
Nothing in this list is proved.
- Where a line is log-log, the check finds every excess of 0.0001 g and faults no touch. The prover has no logarithms. The check works them out in whole numbers, and its tests compare it with the rule's formula, to within 0.00001 g, on extreme, random and nearly touching lines.
- The server answers valid calls, where the proofs above would mostly allow a refusal. It also takes few comparisons to find a pass's last day.
- A test's history, "Lost its pass" and the preview of a change are right. src/model.tests compares these and the lists with a plain model, over generated steps and outages.
- Beyond what's proved above, no reply or refusal gives away another engineer's limit, increases or tests, or whether they have any.
- No other reply gives an engineer an address, and a supervisor sees the right one with every name.
- "Copy from" offers the right people, fills in the form and sends the last person chosen. A supervisor's history shows the person who was recorded, or "someone who never joined". src/model.tests has copies among its steps.
- The 5,001st test and the 21st increase get their own messages. Someone who has more can still edit and delete those tests, or have those increases withdrawn.
- Invitations, roles and passwords work, and nobody joins without an invitation. The request search can't follow a mailed link, so src/people.tests generates those steps itself.
- Trimming keeps a test's lines, takes off little more than it has to, and finds an offer, even under a deep step or notch. It doesn't look for the very fewest points, so it may miss an offer that would fit in 100.
- Data and unfinished forms from earlier builds still open, and those from before log-log lines are Linear.
- A paste gives exactly the points on its lines, or is refused.
- No name or reason reorders the text around it. A tour of every screen checks that each is isolated, and Chromium checks where the preview and the list of increases draw them.
- The lists are in the right order, and have the right names and figures.
- The page shows what it should, and a form sends the points and lines that were typed, pasted or shown. That includes the chart and the figures that describe a fault, which use floats. src/readme.tests goes through the example above.
- Stale screens, races, lost replies and crashes do no harm. Two of the race tests run in about a dozen orders each, and the race for the last of 5,000 tests in one. The race between a copy and a change to its source runs in about eight. test/largest.mjs runs the race for the last test on the built server too, with 100-point curves, and one for the last of 20 increases. It times 5,000 log-log tests and a copy of a limit to their engineer.
- With 20 increases and 5,000 tests, a lowering or a withdrawal is saved. test/many_increases.mjs does both on the built server.

## How large a lab can be
A change to a limit judges all of its tests again, and other people's saves wait meanwhile. If that takes over 25 s of CPU time, the change is refused with "this needs more CPU time", and the old limit stays. These were measured on one core of a cloud Xeon. Each engineer had 20 log-log increases and 5,000 tests of one part, all of 100 points.

| Curves | A lowering or a withdrawal for one engineer | Changing the part's limit is refused from |
|-|-|-|
| Random, of 3 to 8 g for an increase and 3 to 7 g for a test | 1.3 s | **21 such engineers**, or 105,000 tests |
| The slowest that were found, where every line of every test needs most of the increases | 9 s | **3 such engineers**, or 15,000 tests |

Those sizes are for a part's limit that the tests stay within. One that excludes them is much quicker, and took 1.4 s for the 21 engineers.

## Where things are
- share/ runs on both sides. share/verdict.stet judges a test, with the arithmetic in share/check/.
- src/ is the server. Start at state.stet for the data and its rules, record_rules.stet for what the record has to say, access.stet for who may do what, and limits.stet for what a pass promises.
- site/src/ is the page, with a file for each screen, the chart in chart/, and "Trim to fit" in trimming/. site/catalogs/en.json rewords three of Stet's notices, so that the text that they quote comes last.

While you work on the page, `stet run --watch` serves it at http://127.0.0.1:8081. A printed link still says port 8080, so change that to 8081.

The page uses Stet's look, data_table, combobox, dialog, drafts, toasts and icons. It leaves out data_table's grid for entering points, since that edits the cells of existing rows, and these are a form's rows to add and remove. It also leaves out zoomable, which would magnify the chart as a picture and lose its axes. "Copy from" is a plain select and not a combobox, whose field sends a second change as it's left, which would copy the limit again just as it's saved.

## Putting it online
Stet's pages are experimental, and `stet doc KNOWN.pages` lists their known bugs.

For a hosting service, run `stet release --verify --target x86_64-linux-gnu` and then `stet deploy docker`, which adds a Dockerfile and out/backup. Ship everything in out/, and give it these settings. `stet doc DEPLOY BACKUPS` has the rest.
- HOST=0.0.0.0 serves other machines, and PORT is 8080 by default. HOSTS lists the names that people call it by, separated by commas, such as notes.example.com or a router's nas.lan or nas.fritz.box. The server refuses any other, apart from an address or a local name such as localhost.
- STET_BEHIND_PROXY=https says that a proxy in front of it handles TLS. With no proxy, as on a local network, set it to `none`. Passwords and cookies then travel unencrypted.
- DATA is the folder that it saves in, which has to be on a disk that lasts. After the first start, set DATA_THERE=1, so that it won't start empty if that disk is missing. Back it up with `out/backup --from FOLDER --to NEW_FOLDER`, and never with cp.
- TZ is the lab's time zone, such as Europe/Berlin, which decides when an increase's last day ends. Without it the machine's is used, and in a container that's often UTC.
- ADMIN_EMAIL and ADMIN_PASSWORD add an admin, and nobody can sign in until there is one. Use an address that's yours, since its mail can reset the password. If no admin can sign in, a new address adds another.
- SMTP is the mail relay's HOST:PORT, and SMTP_LOGIN is user:password@HOST if it needs a login. MAIL_FROM is the sender's address, and SITE_URL is where a mail's links lead.
