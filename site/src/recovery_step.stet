// Step 4, in which the trainee waits for the power and then declares recovery.
import icons { Icon }
import ./drill { Drill }
import ./keyboard { KeyHint }
import ./pace { fast_speed }
import ./session

pub view RecoveryStep(drill: Drill) {
  can_declare = drill.allows(:declare)

  <p role="status">
    if can_declare {
      "Delivered power now covers the loss."
    } else {
      "Declare as soon as delivered power covers the loss."
    }
  </p>
  <div class="row">
    <button class.primary={can_declare} disabled={not can_declare} on.click={session.act(:declare)}>
      "Declare recovery"
      if can_declare { <KeyHint keys="r"/> }
    </button>
    if session.can_hurry {
      <button
        class="outlined"
        aria-label="Fast-forward"
        aria-pressed={session.is_fast}
        on.click={session.toggle_speed()}
      >
        <Icon name={icons.fast_forward}/>
        if session.is_fast { "×{fast_speed} speed" } else { "Fast-forward" }
      </button>
    }
  </div>
}
