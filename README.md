# Lost Generator Recovery Drill

A timed practice procedure for a trainee balancing operator. A large generator trips, and you have
until a deadline to replace its power from six reserves. Each one counts down to the last moment at
which it can be called and still deliver in full, and the cheap ones run out first. A closing record
shows where your seconds went.

It's a web page with no server, written in Stet. Stet's pages are experimental, and this one has
been tried only in Chromium.

    stet run                        # serves the page, and prints its address
    stet prove --thorough           # proves the claims
    stet test --thorough --scripts  # runs the tests, a few of which need Chromium

## Using it

Choose one of the four exercises, start the drill, and follow the steps.

1. **Confirm the loss.** Read the meters, and enter the MW that was lost.
2. **Call reserves,** with their buttons or the keys A to F.
3. **Check each readback.** Y confirms it, and N corrects it. About one in four is wrong. If you
   miss one, call the plant back with its button or its key.
4. **Declare recovery** (R) once the power is there. You can fast-forward while you wait for it.

P pauses and resumes, and leaving the tab pauses too. A reload brings back the record, or the drill
as it stood, paused. Those last until you move on or close the tab, and after that the browser keeps
a line for each of your ten latest runs. With `?seed=7` in the address, or any other whole number of
up to 18 digits, everyone gets the same loss and the same wrong readbacks.

The desk fits any window from 320 pixels wide, with both clocks and the top bar's buttons in view.

Turn on **A plant may fail** in the briefing to rehearse a reserve that fails to start, or sticks
partway. The seed decides the failure too. Or an instructor can set one: `?fail=C60` turns the switch
on, and has Corran stick at 60 MW.

Every record has a **Link to this drill**, with its whole address written out to copy or print. It
gives whoever opens it the same exercise, loss and wrong readbacks, and the failure if one happened.
It has no `fail=` for a failure that was still to come, so the link of a drill that was ended early
may give an easier one.

### Writing a link

An instructor can put any of these three after the page's address, as in
`?exercise=short-notice&seed=7&fail=C60`. A value that's spelled in any other way is ignored.

| Part | Value | If it's left out |
|-|-|-|
| `exercise=` | `single-trip`, `trip-and-runback`, `short-notice` or `unannounced` | Single trip is chosen |
| `seed=` | A whole number of up to 18 digits | Each run draws its own |
| `fail=` | A plant's capital letter, A to F, and the MW that it can't pass: 0, or a multiple of 10 below its full amount | With `exercise=` the switch is off. Without it, the switch goes off if the tab's last address had `fail=`, and otherwise stays as it was |

**Put `exercise=` in a link for a class.** Without it, a new seed doesn't turn on a switch that a
trainee has turned off, as when she goes from `?seed=5&fail=C60` to `?seed=7&fail=C60`.

## The drill's own rules

The plants, prices and deadlines are invented. Where the brief was silent, these were chosen:

- The loss is entered as a whole number, which "MW", in any case, may follow once.
- There's one line, so one call at a time. A call is for the plant's full amount, and is paid for
  at once. A readback takes 4 seconds, and a repeated one is always right.
- The start delay runs from the call, and the ramp begins once that's over and the readback is
  confirmed. So a countdown supposes that you confirm the right amount within the start delay.
- A plant that you confirmed at a wrong amount can be called back, whenever the line is free and the
  drill is running, unless it has failed. No other plant can be called twice. A call back costs
  nothing, and its readback counts as a repeated one.
- The plant keeps to the wrong amount until you confirm the call back. It then heads for its full
  amount from where it stands, and its start delay is neither restarted nor cut short. The record
  still counts the readback as missed, and "Called at" stays the first call.
- An expired reserve can still be called, and gives what it can.
- Step 2 is open while too little is confirmed. With enough confirmed, it asks for more just while
  the power will be late and the board still shows a way to meet the deadline. Once it's done, time
  on a free line counts as waiting and can be fast-forwarded. You may still call, or call back.
- The deadline is for the power, and not the declaration. Power that's there by the deadline is in
  time, however late you declare. The drill runs on past it, and later power is recorded as late.
- A pause leaves the desk in view, but you can't work on steps 1 to 3. You can still declare, if the
  loss is covered.
- The question "End the drill?" stops the clock. It counts as a pause if you carry on, or reload
  while it's open, and as none if you end the drill. A pause that you began counts once either way.
- If the browser stalls, the clock catches up, which can cost you 3.1 seconds. But if a tick comes
  over 3 seconds late, the drill pauses where it stood.
- Whole records aren't kept. A drill or its record goes, unasked, when you close the tab or leave the
  record, and only a finished drill's line in the list of runs stays.

### When a plant may fail

- The switch starts off in each tab. "Run it again" and a reload keep it, and it never changes a
  seed's loss or wrong readbacks.
- A failure is one plant, and an amount that it can't pass: 0 MW, or a multiple of 10 below its full
  amount. The plant fails at the first tenth of a second at which it stands at that amount, with its
  start delay over and more than that confirmed.
- **Until then, nothing on the desk or the record differs from the same drill without a failure.**
  One that hasn't happened when the drill closes counts as none.
- **A failed plant never gives more than that amount, and its failure changes nothing that was given
  earlier.** It holds that power for good, and there's no refund. It can't be called back, and a call
  back that's already on the line adds nothing.
- An alert in step 2 says so, and stays. Fast-forward stops at that tenth of a second. Every figure
  then counts the plant at that amount, and step 2 goes by its usual rule.
- The *prompt operator* confirms the loss at 0:00, hears no wrong readback, and makes the cheapest
  plan's calls without delay. At the failure she does the same with the cheapest plan then open.
- About three drills in four draw a failure, and half of those are failed starts. A drawn one leaves
  the prompt operator short unless she calls again, and she could hesitate for 20 seconds after it.
- `fail=` takes a plant's capital letter and an allowed amount, fair or not. Anything else, even
  `C060`, is ignored. A link with another failure starts afresh. You can still turn the switch off,
  and then nothing fails.
- After a failure, the record compares your cost with the prompt operator's, and praises a recovery
  in time for that much or less. The list of runs marks the run.
- A late call draws no warning if the failure forced it on you: the plant's last call came no later
  than the failure, you first called it after the failure, and what you had confirmed by then would
  have covered the loss by the deadline, had no plant failed. Within the failure's own tenth of a
  second, a confirmation counts if the log has it first. The table, the ribbon and the log still
  show the call as late. Any other late call or confirmation is judged as if no plant had failed.
- **The prompt operator's moves, made at her times, never draw a warning of a late call.**
- The record's advice after a failure is the prompt operator's calls, so it begins "With no wrong
  readback". Without a failure, the advice holds whichever readbacks are wrong.
- If a set failure is of a plant that the prompt operator never calls, her cost is the cheapest
  plan's.
- The record says that you put a misheard plant right only if you did so before it failed.

### Links

- **Opening a record's link, and making the same moves at the same times, gives the same record.**
- **An address without `exercise=` gives the drill that it gave before there was such a part.**
- A record's link is to this page, with the exercise, the seed and the failure, in that order, and
  nothing else from the tab's address. It has `fail=` just if a plant failed, whether that was drawn
  or set. Showing the link leaves the tab's address alone.
- `exercise=` opens the briefing with that exercise chosen, and the switch on just if there's a
  `fail=`. You can still change either, and a reload keeps the switch and your drill or record.
- **Until you leave it or start another, a saved drill or record comes back at the address that you
  started it under.** Another address may show it too, but doesn't take it from that one. Back shows
  it as it now stands, even if you played on elsewhere.
- An address with `exercise=` counts as a reload just if its exercise, seed and failure are all those
  of the address that the drill was started under or, in the briefing, that the switch was saved
  under. Any other starts afresh.
- Following the link leaves the record and opens the briefing, even if the address is the same, and
  adds no run to the list. Opening it in another tab leaves the record where it is.
- If the browser couldn't save the drill, it asks before you leave the page, by that link or any
  other way. Staying leaves the drill or record, and the switch, as they were.

## What's proved

A drill changes only by an *action* of yours, or by a *tick*, which is a tenth of a second on its
clock. These rules hold for any order of the two, short of times so large that the arithmetic
overflows. That the buttons and keys reach the drill, and that the screens show its figures, is only
tested. Each group names its files in site/src.

**Power** (`reserves`, `drill`)

- A reserve gives nothing until its readback has been heard and confirmed, or during its start delay.
- It then ramps at exactly its rate, up to its limit or the confirmed amount. Once a call back is
  confirmed, it climbs on from where it stands to its limit. A failure stops either climb.
- It never gives more than an amount that was confirmed by then. No action, not even a call back,
  makes its output jump, or changes what it gave earlier.
- Until the drill is over, recovery can be declared exactly when delivered power covers the loss,
  which is the total drop on the meters.

**A failure** (`reserves`, `drill`, `standing`, `pace`)

- A drill starts with at most one failure: a plant, and an amount that it can't pass. No other plant
  fails. That the switch, the seed and the address choose the right failure is only tested.
- The plant fails at the first moment that it stands at that amount, with its start delay over and
  more than that confirmed. The log has that moment.
- It never gives more than that amount, its power doesn't drop, and what was given earlier stays as
  it was. Nothing mends it, and the board has it as failed from then on, and no sooner.
- Until then, the drill runs just as it would without a failure. That no screen gives the failure
  away is only tested, since the page could work it out from the seed or the address.
- A fast-forward stops at the very tick of the failure. That's proved of each of its steps, and only
  tested of the timer that takes them.

**The procedure** (`drill`)

- Nobody can be called until you've entered the right loss. After that, you can call a plant exactly
  when the drill is running, the line is free, and the plant has neither failed nor been confirmed
  at its full amount.
- A first readback comes 4 seconds after the call. It's the plant's full amount, unless a wrong
  amount was drawn for that plant, and then it's that.
- A correction or a call back gets the full amount read back 4 seconds later, and leaves the start
  delay as it was.
- A pause always takes effect, and a tick of the clock then changes nothing in the drill. A running
  tick leaves the loss, the deadline, the pause, the call on the line and the orders as they were,
  apart from a plant's failing.
- Once the drill is over, nothing changes it.

**The board** (`standing`)

- A reserve is open or expired exactly until it's called, and is then unconfirmed until its first
  readback is confirmed. After that it counts down its start delay, is ramping while its power
  rises, and is steady once all that was confirmed is there, unless it fails.
- The time left to call is exact. A call at its last tenth of a second delivers in full by the
  deadline, if you confirm the right amount within the start delay and the plant doesn't fail. No
  later call does. The screen rounds that time up to a whole second, until its last ten.
- Each reserve's present power is what counts toward recovery, and the six add up to the total.

**The record** (`drill`, `journal`, `plans`, `debrief`)

- The log says that the loss was confirmed, a plant called, an amount confirmed or the loss covered
  exactly if that happened. Its first entry for each has the right time.
- The bill is the price of each plant that was called, once, even if the drill ends in mid-call.
- A declared recovery is in time exactly if the power had arrived by the deadline.
- Once the loss is covered, all time counts as "Covered but undeclared". Until then:
  - Time in step 1 counts as confirming the loss.
  - Time on a call counts as your own just while a readback is waiting for your answer.
  - Time on a free line counts as choosing if too little is confirmed, or if the power will be late
    and a way to meet the deadline was found. Otherwise it counts as waiting. Adding up what's
    confirmed, and finding that way, are only tested.
- Pausing counts as one pause, and so does carrying on after "End the drill?" has stopped the clock.
  No other action counts as one.
- The stretches of time add up to the time on the clock, and so do the activities' totals.

**Links** (`links`, `transcript`)

A tab saves one drill, with the address that it was started under, and one setting of "A plant may
fail", with the address that was last opened. Only an address's exercise, seed and failure count.
What's proved is whether each is kept as the page loads.

- Opening that same address keeps it, whichever exercise and switch you chose. For a drill, this
  supposes that it was started with the address's seed, if there is one.
- Any other address with `exercise=` starts afresh, with the switch on just if there's a `fail=`.
- Without `exercise=`, the briefing keeps its switch if `fail=` hasn't changed. A new `fail=` turns
  it on, and dropping `fail=` turns it off.

Reading the address and doing the saving are only tested, and that includes saving the drill with
the right address. So is whether another address without `exercise=` shows the drill.

**The timer** (`pace`, `transcript`)

- If the browser stalls, and a tick comes over 3 seconds late, the drill pauses and you lose no time.
  The timer pauses it for nothing else, and never ends it or takes a step for you.
- Otherwise, at the usual speed, the clock gets one tick for each tenth of a second that has passed.
- A pause between two ticks keeps what's left of that tenth, and the resume goes on from there.
- Fast-forward hurries only the wait for the plants, when the line is free and the loss uncovered.
- A reload rebuilds the drill by replaying your moves, and it comes back with its clock stopped. That
  it's the same drill is only tested.
- The compiler checks that every tick and action goes through the timer or that replay, and that only
  the code that loads the page can replay. That it does so just once isn't checked.

## What's only tested

- Drawing the incident: what the meters show, and which readbacks are wrong.
- Drawing the failure, that it's fair, and the prompt operator's response. Tests compare those with
  playing her through the drill.
- The cheapest recovery that's still open, which is compared with playing every sequence of calls
  and call backs. So is step 2's advice.
- The confirmed total, and whether a wait on the line is for a first readback or a repeat. Likewise
  the total of your own time, the errors caught, and the rest of the log, with its order and lack of
  repeats. model.tests compares these, the board, choosing versus waiting and the verdict with a
  slow model, over random drills, with failures and without.
- Reading the loss that you type, and the exercise, seed and failure in the address.
- Writing a record's link, following it, and that it gives the same record. model.tests plays each of
  its random drills again from its link. That an address without `exercise=` gives the drill that it
  did before rests on the earlier tests of such addresses.
- That the drill is saved, and that a reload brings back the same one, with its switch and its
  failure, even from before there were call backs, failures or links to an exercise.
- That Back shows the drill as it now stands, and that choosing to stay loses nothing.
- The record's findings, and the wording of its summary. Its advice is played through drawn drills,
  and its warnings of late calls are compared with the slow model. The prompt operator is played
  through every failure with every loss, and gets no warning.
- That the page wakes the timer and gives it the real time, that the timer passes your actions on,
  what a pause costs when a tick is overdue, and that leaving the tab pauses. The tests of stalls use
  a fake stopwatch, and a real stall was tried by hand.
- Everything on the screen: its figures and drawings, the buttons and keys, the speed of
  fast-forward, the saved runs and the fit on a phone.

## What's checked at run time

- Arithmetic and indexes that the compiler couldn't prove safe.
- That the drawn incident can be recovered from in time. Tests try every loss that can be drawn.
- That the prompt operator can answer the failure in time. Tests try every failure with every loss.

## The code

It's all in site/src. The rules have no vars or views, and are in `units`, `reserves`, `incidents`,
`failures`, `drill`, `journal`, `standing`, `plans`, `prompt`, `debrief`, `pace`, `links`,
`transcript` and `shapes`. `session` holds and saves the running drill and the switch, and has the
timer, which reads `stopwatch`. `loading` reads the address and brings the drill back after a
reload, and `history` holds the saved runs. The other files draw the three screens, which are
`briefing`, `desk` and `record`. proofs/found has the proofs that took a long search, and `stet
prove` keeps it up to date. One script in test/ plants replays in a copy of the page, to see that
the compiler refuses them. The other two drive Chromium from Node, to go Back and to answer pop-ups.

The page uses Stet's look, icons, data_table, dialog and shortcuts. It leaves out toasts, since a
missed readback or a failure should stay in view, and tooltips, since there's no time to hover. It
leaves out tabs too, so that the record can be read and printed as one sheet.
