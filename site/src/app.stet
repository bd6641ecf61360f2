import ./briefing { Briefing }
import ./desk { Desk }
import ./session

view Page() {
  match session.current {
    none => <Briefing/>
    some(drill) => <Desk drill={drill}/>
  }
}
