# Reviews

## 2027-01-08, at 0c5c304

Three small bugs, all in what a tab keeps from one address to the next. I found none in the brief's
rules on readbacks, ramps, countdowns, declaring or pausing.

### Bugs, worst first

**1. A reload drops the drill that's on the screen, after a visit to the plain address.**

- Input: open `?exercise=short-notice&seed=7`, start the drill and wait 3 seconds. In the same tab,
  open the page with no query, which shows that drill, paused. Press Back, which shows it again
  under the link. Reload.
- Right answer: the drill, paused at 0:03. README.md says that under `exercise=` "a reload keeps the
  switch and your drill or record". The same steps from `?seed=7` do keep it.
- What it did: it showed the briefing, with no warning. A record goes the same way. It's still at the
  plain address, but nothing says so, and "Start the drill" then replaces it.
- With the browser's page cache off, Back is enough. So is Back and then Forward, if she came to the
  link from the plain address, as she does by "Link to this drill".

**2. If saving has failed, "Link to this drill" asks before leaving, but staying loses the record.**

- Input: fill or block the tab's session storage. Open `?seed=5`, start the drill and end it. Click
  "Link to this drill", and when the browser asks whether to leave, choose to stay.
- Right answer: the record stays, as it does if she reloads and gives that answer. The question is
  there to protect a drill that couldn't be saved.
- What it did: it showed the briefing, still at `?seed=5`, and the record was gone for good.

**3. An address with neither `exercise=` nor `fail=` can turn the switch off.**

- Input: open `?exercise=short-notice&seed=7&fail=C60`, where "A plant may fail" is on. Without
  starting, open `?seed=9` in the same tab.
- Right answer: the switch stays on. README.md's table says that with neither part, "the tab keeps
  its own". It does stay on if she turned it on by hand, under an address with no `fail=`.
- What it did: the switch was off. `Link.may_fail` claims this very answer, so the owner may prefer
  to change the table.

### For the owner to decide

README.md names both of these, and each can hurt a user.

1. **A link leaves out a failure that hadn't happened yet** (README.md's open question). Under
   `?seed=7`, choose Short notice with the switch on, call Corran at 0:05, confirm it, and end the
   drill at 1:09. "Run it again", played on, has Corran stick at 60 MW. The record's link opens with
   the switch off, and there Corran gives all 140 MW. So a trainee who gives up early retries, or
   sends her instructor, an easier drill, and isn't told. The ticket asks for the same failure.
2. **An instructor's `fail=` can leave the switch off.** Open `?seed=5&fail=C60`, turn the switch
   off, and then open `?seed=7&fail=C60` in that tab. The switch is still off, and Corran doesn't
   fail, since without `exercise=` a new seed doesn't reset it. Should a new seed turn it on again?

### What I tried

All of it was on the built page, in Chromium only.

- 124 random drills, on a fake clock, against a model written from SPEC.md and README.md. They had
  all four exercises, call backs, pauses, reloads, 41 failures and 29 recoveries. Each plant's power,
  expiry and failure, the Declare button, the verdict, the bill and the total time all agreed. Each
  record was the same after a reload, and when played again from its link.
- Links: the largest and smallest seeds, repeated and badly escaped parts, opening one in another
  tab, and Back and Forward. A seed with a sign, or with 19 digits that fit an Int, is accepted,
  though README.md says that it's ignored. That does no harm.
- Double clicks and taps on the buttons that close a drill, nine window sizes with four missed
  readbacks and a failure, Caps Lock, P behind "End the drill?", odd text for the loss, and two tabs.
- Real stalls of 2 and 4 seconds, full and blocked storage, and reloading a drill that's a day long,
  which took under a second.

## 2027-01-08, second review, at a3da85c

Two more small bugs, one in the record's advice and one on narrow phones. The code hasn't changed
since the review above, so its bugs and questions are still open.

### Bugs, worst first

**1. The record says that the calls she made "would have met the deadline", though they did not.**

- Input: open `?exercise=single-trip&seed=38`, turn on "A plant may fail", start, and confirm 480 MW.
  Call Aldermoor, Brackwater and Corran, in that order. When Corran sticks at 110 MW, call Dunmere.
  Make every move at once, correct the three wrong readbacks, and declare. I used a fake clock, so
  that no move took any time.
- Right answer: advice that works in this drill, or that says that it supposes no wrong readback.
  README.md says that of the prompt operator, but the page never does, and the record's link gives
  her the same wrong readbacks again. Advice that works exists: Brackwater, Corran, Aldermoor and then
  Dunmere is 3.5 s early, for the same $27,600.
- What it did: "Recovered late", by 4.5 s, and "Your next call began 0.0 s after the failure". Under
  that: "Prompt calls to Aldermoor, Brackwater and Corran, and then to Dunmere after the failure,
  would have met the deadline for $27,600."
- By a model of mine, one or two wrong readbacks are enough to make that sentence false for 14 of
  the 47 failures that Single trip can draw. It happens in the other three exercises too, but never
  without a failure.

**2. The desk is wider than a narrow phone, which can hide its clocks.**

- Input: on a touch screen of 320 by 568, open `?seed=9` and start the drill.
- Right answer: the desk fits, with both clocks in view. The briefing fits at that width, and the
  record is tested at it.
- What it did: the desk was 341 pixels wide, and opened with most of the top bar above the screen.
  The clocks couldn't be read and "End drill" was out of view, while the drill ran. The right edges
  of the meters and of "Confirm loss" were cut off too.
- At 360 by 740 it fits until she pauses past the deadline. It's then 372 wide, "End drill" is cut
  off, and the pinned step runs off the bottom. It fitted at 375 and 390. This was Chromium's phone
  emulation, and other fonts would move these widths a little.

### For the owner to decide

1. **Should the record fault a late call that a failure forced on her?** In bug 1's drill, with the
   order that works, Corran sticks at 1:55.5 and she calls Dunmere at that very moment. The record
   praises her recovery, but also warns "You called Dunmere 20.5 s after its last call". That last
   call was at 1:35, before anything showed that she'd need it. README.md allows this, as a late call
   "is judged as if the plant hadn't failed".

### What I tried

All of it was on the built page, in Chromium only, apart from the second item.

- 40 random drills, with 28 failures and 49 call backs, for the parts of the record that the first
  review didn't compare. The chart's outline, "Due by deadline", "Errors caught", the findings on
  late calls and confirmations, and the line in the list of runs all agreed with a model.
- In a model alone, every loss with every failure that can be drawn and every set of wrong
  readbacks. A trainee who never hesitates can always still recover in time.
- Keys: P and "Carry on" halfway through typing the loss, R behind "End the drill?", Ctrl, Alt and
  Shift with a plant's key, and a French layout. On a Russian one, the A key calls nobody.
- Double taps on step 1, the calls and the answers, on five phones. None called a plant by mistake.
- The list of runs past ten, from two pages by Back and Forward, and with its saved text cut short.
  Sorting both tables, leaving the tab in a fast-forward, and the clock on a processor 20 times slower.
- Printing the record from dark mode, which is legible. In forced colors, the ribbon and bars under
  "Where your seconds went" vanish, but their figures stay.
