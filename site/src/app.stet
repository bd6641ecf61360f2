import ./briefing { Briefing }
import ./desk { Desk }
import ./record { Record }
import ./session
import ./stopwatch { BrowserStopwatch, Stopwatch }

with Stopwatch = BrowserStopwatch {}

view Page() {
  match session.current {
    none => <Briefing/>
    some(drill) if drill.is_closed() => <Record drill={drill}/>
    some(drill) => <Desk drill={drill}/>
  }
}
