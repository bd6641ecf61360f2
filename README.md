# Lost Generator Recovery Drill

A timed practice procedure for a trainee balancing operator. A large generator trips, and you have
until a deadline to replace its power from six reserves. Each one counts down to the last moment at
which it can be called and still deliver in full, and the cheap ones run out first. A closing record
shows where your seconds went.

It's a web page with no server, written in Stet. Stet's pages are experimental, and this one has
been tried only in Chromium.

    stet run                        # serves the page, and prints its address
    stet prove --thorough           # proves the claims
    stet test --thorough --scripts  # runs the tests, a few of which need Chromium

## Using it

Choose one of the four exercises, start the drill, and follow the steps.

1. **Confirm the loss.** Read the meters, and enter the MW that was lost.
2. **Call reserves,** with their buttons or the keys A to F.
3. **Check each readback.** Y confirms it, and N corrects it. About one in four is wrong.
4. **Declare recovery** (R) once the power is there. You can fast-forward while you wait for it.

P pauses and resumes, and leaving the tab pauses too. The browser keeps your ten latest runs, but a
reload drops a drill that's under way. With `?seed=7` in the address, or any other number, everyone
gets the same loss and the same wrong readbacks.

## The drill's own rules

The plants, prices and deadlines are invented. Where the brief was silent, these were chosen:

- There's one line, so one call at a time. A call is for the plant's full amount, and is paid for
  at once. A readback takes 4 seconds, and a repeated one is always right.
- The start delay runs from the call, and the ramp begins once that's over and the readback is
  confirmed. So a countdown supposes that you confirm the right amount within the start delay.
- A wrong amount that you confirm is all that the plant will give.
- An expired reserve can still be called, and gives what it can.
- The deadline is for the power, and not the declaration. The drill runs on past it, and a recovery
  after it is recorded as late.
- During a pause you can't work on steps 1 to 3. You can still declare, if the loss is covered.

## What's proved

These are claims in site/src/reserves.stet, drill.stet and standing.stet. They hold for any order of
actions, short of times so large that the arithmetic overflows.

- A reserve gives nothing until its readback has been heard and confirmed, or during its start delay.
- It never ramps faster than its rate, or higher than its limit or the confirmed amount, and no
  action makes its output jump.
- Until the drill is over, recovery can be declared exactly when delivered power covers the loss.
- A pause always takes effect, and a tick of the clock then changes nothing in the drill.
- The time left to call is exact. A call at its last tenth of a second delivers in full by the
  deadline, given a prompt and right confirmation, and any later call doesn't.
- The stretches of time in the record add up to the time on the clock.

## What's only tested

- Working out the loss from the meters, and drawing the wrong readbacks.
- The cheapest recovery that's still open, which is compared with playing every sequence of calls.
- Which activity each second is charged to, and the record's totals, verdict, findings and log.
- Everything on the screen: its figures and drawings, the buttons and keys, the timer that drives
  the clock, fast-forward, the saved runs and the fit on a phone.

The drill also pauses if the browser stalls for over 3 seconds. That was only tried by hand.

## The code

It's all in site/src. The rules have no vars or views, and are in `units`, `reserves`, `incidents`,
`drill`, `journal`, `standing`, `plans`, `debrief` and `shapes`. `session` holds the running drill
and its timer, and `history` the saved runs. The other files draw the three screens, which are
`briefing`, `desk` and `record`.

The page uses Stet's look, icons, data_table, dialog and shortcuts. It leaves out toasts, since a
missed readback should stay in view, and tooltips, since there's no time to hover. It leaves out tabs
too, so that the record can be read and printed as one sheet.
