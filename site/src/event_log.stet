// The record's log of everything that happened.
import ./journal { Entry, Event }
import ./units { exact_clock }

pub view EventLog(entries: [Entry]) {
  <ol class="log">
    for i, entry in entries key i {
      <li>
        <span class="figure muted">{exact_clock(entry.at)}</span>" "
        <span>{describe(entry.event)}</span>
      </li>
    }
  </ol>
}

fn describe(event: Event) -> Text {
  match event {
    :wrong_loss(amount) => "Loss misread as {amount} MW"
    :loss_confirmed(amount) => "Loss confirmed as {amount} MW"
    :called(reserve) => "{reserve.title} called for {reserve.limit} MW"
    :called_back(reserve) => "{reserve.title} called back for {reserve.limit} MW"
    :read_back(reserve, amount) => "{reserve.title} read back {amount} MW"
    :confirmed(reserve, amount) => "{reserve.title} confirmed at {amount} MW"
    :corrected(reserve, _) => "Order repeated to {reserve.title}"
    :failed(failure) => failure.summary()
    :expired(reserve) => "{reserve.title}'s last call passed"
    :deadline_missed => "Deadline passed"
    :covered => "Loss covered"
    :paused => "Drill paused"
    :declared => "Recovery declared"
    :abandoned => "Drill ended"
  }
}
