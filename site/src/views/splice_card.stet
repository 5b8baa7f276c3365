// What a splice looks like, and the steps of repairing it.
import ../inspection
import ../rules/repair { RepairStep }
import ../rules/tape { Joint }

table appearance(joint: Joint) -> Str {
  :firm     => "The patch is white and lies flat. The two ends meet, and stay put when you flex them."
  :yellowed => "The patch has yellowed with age, but it's flat and dry, and flexes with the tape."
  :brittle  => "The patch is brown and crazed. It crackles when you flex it, and sheds a little dust."
  :lifting  => "One corner of the patch has curled up, and more comes away when you flex it."
  :oozing   => "Glue has crept out round the patch, and the two ends have slid apart."
  :snapped  => "The tape is in two pieces, and the end that whipped round the reel is badly creased."
  :renewed  => "Your new splice is flat and clean, and will go through the machine."
}

pub view SpliceCard(index: Size, joint: Joint) {
  live _timer = inspection.time_card(index)

  <div class="splice stack" tabindex="-1">
    <h3>"Splice {index + 1}"</h3>
    if inspection.repair_step is some(step) {
      <Choices step={step} key={step}/>
    } else {
      <p>{appearance(joint)}</p>
      if joint != :renewed {
        <p class="muted">
          "Will it hold? Age alone is no fault, but a crack, a curl or stray glue is."
        </p>
        <div><button on.click={inspection.begin_repair()}>"Repair this splice"</button></div>
      }
    }
    <div role="status">
      if inspection.objection is some(objection) { <p class="alert warning">{objection}</p> }
    </div>
  </div>
}

view Choices(step: RepairStep) {
  <p><b>"Step {Int(step) + 1} of {RepairStep.all.size}. "</b>{step.question}</p>
  <div class="choices">
    for method in step.methods() {
      <button on.click={inspection.try_method(method)}>{method.label}</button>
    }
  </div>
}
