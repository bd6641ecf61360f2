// Step 4, in which the trainee waits for the power and then declares recovery.
import ./drill { Drill }
import ./session

pub view RecoveryStep(drill: Drill) {
  can_declare = drill.allows(:declare)

  <p role="status">
    if can_declare {
      "Delivered power now covers the loss."
    } else {
      "Declare as soon as delivered power covers the loss."
    }
  </p>
  <div class="row">
    <button class.primary={can_declare} disabled={not can_declare} on.click={session.act(:declare)}>
      "Declare recovery"
    </button>
  </div>
}
