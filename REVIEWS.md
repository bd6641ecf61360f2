# Reviews

## 2027-01-08, at 0c5c304

Three small bugs, all in what a tab keeps from one address to the next. I found none in the brief's
rules on readbacks, ramps, countdowns, declaring or pausing.

### Bugs, worst first

**1. A reload drops the drill that's on the screen, after a visit to the plain address.**

- Input: open `?exercise=short-notice&seed=7`, start the drill and wait 3 seconds. In the same tab,
  open the page with no query, which shows that drill, paused. Press Back, which shows it again
  under the link. Reload.
- Right answer: the drill, paused at 0:03. README.md says that under `exercise=` "a reload keeps the
  switch and your drill or record". The same steps from `?seed=7` do keep it.
- What it did: it showed the briefing, with no warning. A record goes the same way. It's still at the
  plain address, but nothing says so, and "Start the drill" then replaces it.
- With the browser's page cache off, Back is enough. So is Back and then Forward, if she came to the
  link from the plain address, as she does by "Link to this drill".

**2. If saving has failed, "Link to this drill" asks before leaving, but staying loses the record.**

- Input: fill or block the tab's session storage. Open `?seed=5`, start the drill and end it. Click
  "Link to this drill", and when the browser asks whether to leave, choose to stay.
- Right answer: the record stays, as it does if she reloads and gives that answer. The question is
  there to protect a drill that couldn't be saved.
- What it did: it showed the briefing, still at `?seed=5`, and the record was gone for good.

**3. An address with neither `exercise=` nor `fail=` can turn the switch off.**

- Input: open `?exercise=short-notice&seed=7&fail=C60`, where "A plant may fail" is on. Without
  starting, open `?seed=9` in the same tab.
- Right answer: the switch stays on. README.md's table says that with neither part, "the tab keeps
  its own". It does stay on if she turned it on by hand, under an address with no `fail=`.
- What it did: the switch was off. `Link.may_fail` claims this very answer, so the owner may prefer
  to change the table.

### For the owner to decide

README.md names both of these, and each can hurt a user.

1. **A link leaves out a failure that hadn't happened yet** (README.md's open question). Under
   `?seed=7`, choose Short notice with the switch on, call Corran at 0:05, confirm it, and end the
   drill at 1:09. "Run it again", played on, has Corran stick at 60 MW. The record's link opens with
   the switch off, and there Corran gives all 140 MW. So a trainee who gives up early retries, or
   sends her instructor, an easier drill, and isn't told. The ticket asks for the same failure.
2. **An instructor's `fail=` can leave the switch off.** Open `?seed=5&fail=C60`, turn the switch
   off, and then open `?seed=7&fail=C60` in that tab. The switch is still off, and Corran doesn't
   fail, since without `exercise=` a new seed doesn't reset it. Should a new seed turn it on again?

### What I tried

All of it was on the built page, in Chromium only.

- 124 random drills, on a fake clock, against a model written from SPEC.md and README.md. They had
  all four exercises, call backs, pauses, reloads, 41 failures and 29 recoveries. Each plant's power,
  expiry and failure, the Declare button, the verdict, the bill and the total time all agreed. Each
  record was the same after a reload, and when played again from its link.
- Links: the largest and smallest seeds, repeated and badly escaped parts, opening one in another
  tab, and Back and Forward. A seed with a sign, or with 19 digits that fit an Int, is accepted,
  though README.md says that it's ignored. That does no harm.
- Double clicks and taps on the buttons that close a drill, nine window sizes with four missed
  readbacks and a failure, Caps Lock, P behind "End the drill?", odd text for the loss, and two tabs.
- Real stalls of 2 and 4 seconds, full and blocked storage, and reloading a drill that's a day long,
  which took under a second.
