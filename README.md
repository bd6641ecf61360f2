# Lost Generator Recovery Drill

This is a timed practice procedure for a trainee balancing operator. A large generator trips, and
you have until a deadline to replace its power from six reserves. Each one counts down to its *last
call*, the last moment at which it can be called and still deliver in full, and the cheap ones run
out first. A closing record shows where your seconds went.

It's a web page with no server, written in Stet.

## Play one drill

Run `stet run` in this folder, which serves the page and prints its address. Open that with
`?seed=9` after it, as in <http://127.0.0.1:8080/?seed=9>. Leave "Single trip" chosen, and press
**Start the drill**.

| At | The page shows | What to do |
|-|-|-|
| 0:05 | Harrow 2 has dropped from 480 MW to 0. | Enter `480`, and press **Confirm loss**. |
| 0:10 | Six reserves are counting down. | Press A, to call Aldermoor for 160 MW. |
| 0:14 | It reads back 106 MW, which is wrong. | Press N, to correct it. |
| 0:18 | It reads back 160 MW. | Press Y to confirm that, and B to call Brackwater for 180 MW. |
| 0:22 | It reads back 80 MW. | Press N. |
| 0:26 | It reads back 180 MW. | Press Y, and C to call Corran for 140 MW. |
| 0:30 | It reads back 140 MW. | Press Y, and then **Fast-forward**. |
| 2:40 | Delivered power covers the loss. | Press R, to declare recovery. |

The record then says "Recovered in time" and "The 480 MW loss was covered at 2:40.0, 20.0 s early."
Your cost is $15,600, you caught "2 of 2" errors, and there are three findings:

- You caught Aldermoor reading back 106 MW for 160.
- You caught Brackwater reading back 80 MW for 180.
- No recovery in time could have cost less.

At another pace only the record's times change, so long as you call each plant before its countdown
ends, and answer it without a long wait.

The keys A to F call the six plants, P pauses and resumes, and every key has a button too. The
briefing has three more exercises, and a switch, "A plant may fail", for rehearsing a reserve that
fails to start or sticks partway.

## Rules that must always hold

1. A reserve gives nothing until its readback is confirmed, and never ramps faster or higher than
   its limits.
2. Until the drill is over, recovery can be declared exactly when delivered power covers the loss.
3. A pause freezes every clock and ramp together.
4. A failed plant never gives more than the amount that it failed at, and its failure changes
   nothing that was given earlier.
5. Until a plant fails, nothing on the desk or the record differs from the same drill without a
   failure. One that hasn't happened when the drill closes counts as none.
6. The moves of the [prompt operator](#a-plant-that-fails), made at her times, never draw a warning
   of a late call.
7. Opening a record's link, and making the same moves at the same times, gives the same record.
8. Until you leave it or start another, a saved drill or record comes back at the address that you
   started it under.

## The drill's own rules

The plants, prices and deadlines are invented. These rules were chosen where SPEC.md is silent.

### The procedure

- You enter the loss as a whole number, which "MW", in any case, may follow once.
- There's one line, so you make one call at a time. A call is for the plant's full amount, and is
  paid for at once. An expired reserve can still be called, and gives what it can.
- A readback takes 4 seconds. About one first readback in four is wrong, and a repeated one never is.
- The start delay runs from the call, and the ramp begins once that's over and the readback is
  confirmed. So a countdown supposes that you confirm the right amount within the start delay. It's
  rounded up to a whole second, until its last ten.
- If you confirm a wrong amount, you can call the plant back with its button or its key, whenever
  the line is free and the drill is running, unless it has failed. No other plant can be called
  twice. A call back costs nothing, and its readback counts as a repeated one.
- The plant keeps to the wrong amount until you confirm the call back. It then heads for its full
  amount from where it stands, and its start delay is neither restarted nor cut short. The record
  still counts the readback as missed, and "Called at" stays the first call.
- Step 2, "Call reserves", is open while too little is confirmed. After that, it asks for more just
  while the power will be late and the board still shows a way to meet the deadline. Once it's done,
  time on a free line counts as waiting and can be fast-forwarded. You may still call, or call back.
- Power that's there by the deadline is in time, however late you declare. The drill runs on past
  the deadline, and later power is recorded as late.
- A pause leaves the desk in view. You can't confirm the loss, call or answer during it, but you can
  declare. Leaving the tab pauses the drill too.
- The question "End the drill?" stops the clock. It counts as a pause if you carry on, or reload
  while it's open, and as none if you end the drill. A pause that you began counts once either way.
- If the browser stalls, the clock catches up, which can cost you 3.1 seconds. But if a *tick*, which
  is a tenth of a second on the clock, comes over 3 seconds late, the drill pauses where it stood.
- The desk fits any window from 320 pixels wide, with both clocks and the top bar's buttons in view.

### A plant that fails

The *prompt operator* is the yardstick here. She confirms the loss at 0:00, hears no wrong readback,
and makes the cheapest plan's calls without delay. At the failure she does the same with the
cheapest plan then open. If she never calls the plant that fails, her cost is the first plan's.

- A drill has at most one failure, and none while the switch is off. The switch starts off in each
  tab, "Run it again" keeps it, and it never changes a seed's loss or wrong readbacks.
- With it on, the address can set a failure, fair or not. Otherwise the seed draws one in about
  three drills in four, and half of those are failed starts. A drawn one leaves the prompt operator
  short unless she calls again, and she could hesitate for 20 seconds after it.
- A failure is one plant, and an amount that it can't pass: 0 MW, or a multiple of 10 below its full
  amount. It fails at the first tick at which it stands at that amount, with its start delay over
  and more than that confirmed.
- The plant holds that power for good, and there's no refund. A call back that's already on the line
  adds nothing, and the record says that you put the plant right only if you did so before it failed.
- An alert in step 2 tells of the failure, and stays. Fast-forward stops at that tick. Every figure
  then counts the plant at that amount, and step 2 goes by its usual rule.
- The record then compares your cost with the prompt operator's, and praises a recovery in time for
  that much or less. Its advice is her calls, so it begins "With no wrong readback". Without a
  failure, the advice holds whichever readbacks are wrong.
- A late call draws no warning if the failure forced it on you: the plant's last call came no later
  than the failure, you first called it after the failure, and what you had confirmed by then would
  otherwise have covered the loss by the deadline. Within the failure's own tick, a confirmation
  counts if the log has it first. The table, the ribbon and the log still show the call as late. Any
  other late call or confirmation is judged as if no plant had failed.

### Links

An address can have any of three parts, as in `?exercise=short-notice&seed=7&fail=C60`. A value
that's spelled in any other way, even `C060`, is ignored.

| Part | Value | What it does |
|-|-|-|
| `exercise=` | `single-trip`, `trip-and-runback`, `short-notice` or `unannounced` | It chooses that exercise in place of Single trip. You can still choose another. |
| `seed=` | A whole number from -9223372036854775808 to 9223372036854775807 | It gives everyone the same loss, wrong readbacks and drawn failure. Without it, each run draws a seed. |
| `fail=` | A plant's capital letter, A to F, and the MW that it can't pass | It sets the failure, so `C60` has Corran stick at 60 MW. You can still turn the switch off. |

Every record has a **Link to this drill**, with its whole address written out to copy or print.

- It leads to this page with the exercise, the seed and the failure, in that order, and nothing else
  from the tab's address. Showing it leaves the tab's address alone.
- It has `fail=` just if a plant failed, whether that was drawn or set. So the link of a drill that
  was ended early may give an easier one.
- Following it leaves the record and opens the briefing afresh, even at the same address, and adds
  no run to the list. Opening it in another tab leaves the record where it is.

### What a tab keeps

A tab saves one drill or record, with the address and the switch that it was started under. It also
saves the switch by itself, with the last address. Only an address's three parts count. A reload
keeps the drill and the switch, since the page decides as follows whenever it loads.

| The address | It shows the saved drill just if | Otherwise, the briefing keeps its switch just if |
|-|-|-|
| With `exercise=` | It's the address that the drill was started under. | It's the same as the last address. |
| Without it | Any `seed=` is the drill's seed, and any `fail=` is the drill's failure or was in the address that it was started under. | Its `fail=`, or lack of one, is the same as the last address's. |

A drill comes back as it stood, paused, and with its own switch. A switch that isn't kept is on just
if the address has `fail=`. So **put `exercise=` in a link for a class.** Without it, a trainee who
turned the switch off at `?seed=5&fail=C60` finds it still off at `?seed=7&fail=C60`.

- Another address may show your drill, but doesn't take it from its own. Back shows it as it now
  stands, even if you played on elsewhere.
- A drill or its record goes, unasked, when you close the tab or leave the record. The browser keeps
  only a line for each of your ten latest finished runs, which is marked if a plant failed.
- If the browser couldn't save the drill, it asks before you leave the page, by the record's link or
  any other way. Staying leaves the drill or record, and the switch, as they were.

## Known limits

- Stet's pages are experimental, and this one has been tried only in Chromium.
- The keys go by their Latin letters, so with a layout such as Russian you need the buttons.
- In forced colors, the ribbon and bars under "Where your seconds went" vanish. Their figures stay.

## What's proved

`stet prove --thorough` proves the following of the drill itself, for any order of ticks and actions
short of times so large that the arithmetic overflows.

- **Power.** Rules 1 to 4 hold, and the loss is the total drop on the meters. A reserve ramps at
  exactly its rate, up to its limit, the amount confirmed so far or a failure, and gives nothing in
  its start delay. No action makes its output jump, or changes what it gave earlier.
- **Calls.** Nobody can be called until you've entered the right loss. After that, you can call a
  plant exactly when the drill is running, the line is free, and the plant has neither failed nor
  been confirmed at its full amount. A readback takes 4 seconds, and is wrong just if it's a first
  one and a wrong amount was drawn for that plant. A repeat leaves the start delay as it was.
- **The clock.** A pause always takes effect. A tick never changes the loss, the deadline, the
  pause, the call on the line or the orders, apart from a plant's failing. Once the drill is over,
  nothing changes it.
- **A failure.** Only the plant that the drill was started with can fail, at just the tick given
  above, which the log and the board have. Until then the drill runs as it would without a failure.
  Afterwards the plant's power doesn't drop, and nothing mends it.
- **The board.** A reserve is open or expired until it's called, and then unconfirmed until its first
  readback is confirmed. It then counts down its start delay, is ramping while its power rises, and
  is steady once all that was confirmed is there, unless it fails. The six add up to the total.
- **Countdowns.** A call at the last tick delivers in full by the deadline, if you confirm the right
  amount within the start delay and the plant doesn't fail. No later call does.
- **The record.** The log has the loss confirmed, a plant called, an amount confirmed or the loss
  covered exactly if that happened, and its first entry for each has the right time. The bill has
  each called plant once, even if the drill ends in mid-call. A declared recovery is in time exactly
  if the power came by the deadline. Pausing counts as one pause, so does carrying on after "End the
  drill?" has stopped the clock, and no other action does.
- **Your seconds.** The stretches and the totals each add up to the clock. Once the loss is covered,
  all time is "Covered but undeclared". Until then, step 1 counts as confirming the loss, a call is
  your own time just while a readback awaits your answer, and a free line counts as choosing just
  while step 2 is open. Adding up what's confirmed, and finding a way to meet the deadline, are only
  tested.
- **What a tab keeps.** The table above is proved, apart from the cell on showing a drill without
  `exercise=`. There it's only proved that a drill's own address keeps it, supposing that the drill
  has that address's seed, if there is one.
- **The timer.** At the usual speed, the clock gets one tick for each tenth of a second, and a pause
  keeps what's left of that tenth. The timer pauses the drill just for a stall, which then costs you
  no time, and never ends it or takes a step for you. Fast-forward hurries only a wait on a free
  line with the loss uncovered, and each of its strides stops at the very tick of a failure.
- **A reload.** It replays your moves, and the drill comes back with its clock stopped. The compiler
  checks that every tick and action goes through the timer or that replay, and that only the code
  that loads the page can replay. That it does so just once isn't checked.

## What's only tested

`stet test --thorough --scripts` runs the tests, a few of which need Chromium. One of them plays the
drill at the top of this page. These things are only tested:

- The screens show the drill's figures and drawings, and fit a phone. The buttons, keys and typed
  loss reach the drill. No screen gives a failure away (rule 5), though the page could work it out.
- The findings, the summary and the list of runs are right. The advice is played through drawn
  drills, and the prompt operator through every failure with every loss (rule 6).
- The loss, the wrong readbacks and a fair failure are drawn as described, and a drill gets the
  failure that the switch and the address call for.
- The cheapest plan, step 2's advice and the prompt operator's response agree with playing the calls.
- Random drills agree with a slow model on the confirmed total, the time spent, the errors caught,
  the whole log and the warnings of late calls. Each is played again from its link (rule 7).
- The page reads an address, writes and follows a link, and acts on the table of what a tab keeps.
  It saves a drill under the right address, and the same drill and switch come back (rule 8), even
  from earlier versions, after Back, or when you choose to stay.
- The page gives the timer the real time and your actions, and leaving the tab pauses. The tests of
  stalls, and of pausing with a tick overdue, use a fake stopwatch. A real stall was tried by hand.

The page checks three things as it runs: arithmetic and indexes that weren't proved safe, that the
loss can be recovered from in time, and that the prompt operator can answer the failure in time.
Tests try the last two with every loss and every failure.

## The code

The code is in site/src.

- The rules have no vars or views. They're in `units`, `reserves`, `incidents`, `failures`, `drill`,
  `journal`, `standing`, `plans`, `prompt`, `debrief`, `pace`, `addresses`, `keeping`, `transcript`
  and `shapes`.
- `loading` reads the address and brings back what the tab keeps. `session` holds and saves the
  drill and the switch, and has the timer, which reads `stopwatch`. `history` holds the list of runs.
- The other .stet files draw the three screens, which are `briefing`, `desk` and `record`.
- The tests are filed by subject. They share helpers that play the page (`trainee`), read it
  (`readings`) and play a drill without it (`rehearsal`). The slow model is in `model`.

The scripts in test/ check that the compiler refuses a stray replay, and drive Chromium from Node to
go Back and to answer pop-ups. `stet prove` keeps the proofs that took a long search in proofs/found.

The page uses Stet's look, icons, data_table, dialog and shortcuts. It leaves out toasts, since a
missed readback or a failure should stay in view, and tooltips, since there's no time to hover. It
leaves out tabs too, so that the record can be read and printed as one sheet.
