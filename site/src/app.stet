import ./briefing { Briefing }
import ./desk { Desk }
import ./drill { Drill }
import ./keeping
import ./loading
import ./pace { Pace }
import ./record { Record }
import ./session
import ./stopwatch { BrowserStopwatch, Stopwatch }
import ./transcript { Transcript }

with Stopwatch = BrowserStopwatch {}

// No button or key moves the drill's clock by itself.
claim never uses Drill.tick except [Pace.catch_up, Transcript.replay]

// Nor can one pause or resume it behind the timer's back.
claim never uses Drill.act except [Pace.act, Pace.catch_up, Transcript.replay]

// A replay does both, so only the page's loading may have one.
claim never uses Transcript.replay except [loading.restored]

// Nothing on the screen can know of a failure that's still to come.
claim never uses Drill.failure_to_save except [Transcript.new]
claim never uses Transcript.has_failure except [keeping.keeps_drill]

view Page() {
  match session.current {
    none => <Briefing/>
    some(drill) if drill.is_closed() => <Record drill={drill}/>
    some(drill) => <Desk drill={drill}/>
  }
}
