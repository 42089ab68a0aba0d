// The sidebar, with all of the setup's fields.
import ../state/selection
import ./damping_field { DampingField }
import ./foothold_fields { FootholdFields }
import ./leg_fields { LegFields }
import ./servo_fields { ServoFields }

pub view Editor() {
  <aside class="editor tile" aria-label="Setup">
    <LegFields/>
    <FootholdFields aim={selection.target}/>
    <DampingField/>
    <ServoFields/>
  </aside>
}
