// Every foothold's row for both methods, and how each method does over the whole stride.
import fields
import icons { Icon }
import extra/data_table
import widgets/toasts
import ../drawing/words
import ../rules/search { Finding }
import ../rules/stride { Stride }
import ../state/bench
import ../state/copier { Copier }
import ../state/reach
import ../state/selection
import ./panel { Badge }

// The cells read the rest from the bench, so that a drag only redraws those that change.
data Row { foothold: Size }
Row is fields.Fields

const columns: List<data_table.Column> = [
  data_table.column("place", "Foothold", sortable: false, has_data: false),
  data_table.column("reach", "Search", sortable: false, has_data: false),
  data_table.column("start", "Starting pose", sortable: false, has_data: false),
  data_table.column("ccd", "Coordinate descent", sortable: false, has_data: false),
  data_table.column("dls", "Least squares", sortable: false, has_data: false),
]

pub view StrideTable() {
  live count = bench.current.foothold_count()
  live rows = List.filled_by(@count, foothold => Row { foothold })
  live table = data_table.table(@rows, row => "{row.foothold}", columns)

  <section class="stride tile">
    <h2>"The stride"</h2>
    <div class="summaries">
      for plan in bench.strides key plan.method { <Summary plan={plan}/> }
    </div>
    <data_table.Table table={@table} label="Footholds" class="in-pane">
      view cell(row, field) {
        // A row that's on its way out may be drawn once more.
        if row.foothold >= @count { return }
        match field {
          "place" => <Place foothold={row.foothold}/>
          "reach" => <span class="verdict">{verdict(reach.finding_at(row.foothold))}</span>
          "start" => <span class="origin">
            if bench.current.own_start(row.foothold) is none { "Follows on" } else { "Its own" }
          </span>
          "ccd" => <Ending plan={stride.of_method(bench.strides, :ccd)} foothold={row.foothold}/>
          else => <Ending plan={stride.of_method(bench.strides, :dls)} foothold={row.foothold}/>
        }
      }
    </data_table.Table>
    <p class="note">
      "The angles are each method’s last, in whole degrees. A turn is the largest of any joint from the row before. The first row’s is from the last, since a stride repeats."
    </p>
  </section>
}

view Summary(plan: Stride) {
  live count = plan.attempts.size

  <div class="summary {plan.method.name}">
    <div>
      <h3>{plan.method.title}</h3>
      <p>"Lands {@count - plan.misses().size} of {@count}. Largest turn {plan.largest_turn()}°."</p>
    </div>
    <button class="small" on.click={copy_stride(plan)}>
      <Icon name={icons.clipboard_copy}/>"Copy stride"
    </button>
  </div>
}

action copy_stride(plan: Stride) {
  queue if running

  spec do_all_land = every foothold in 0..plan.attempts.size { stride.row_lands(plan, foothold) }

  claim before Copier.write(copied) { stride.reads_as_rows(copied, plan) }
  claim before Copier.write(_) {
    every foothold in 0..plan.attempts.size { stride.servos_can_take_row(plan, foothold) }
  }

  claim before toasts.show(_, kind: kind) { kind == :error or (kind == :success) == do_all_land }

  // If the browser refuses, the clipboard still has older angles, so no notice may say otherwise.
  claim before toasts.show(_, kind: kind) { kind == :error or Copier.write returned :copied }
  claim before toasts.show(notice) {
    Copier.write returned :copied
      or (not notice.starts_with("Copied") and notice.contains(plan.export_text()))
  }

  (text, misses) = (plan.export_text(), plan.misses())
  if await Copier.write(text) is not :copied {
    toasts.show(
      "This browser wouldn’t copy the stride. Its rows are:\n{text}",
      kind: :error,
      duration: 0s,
    )
  } else if not misses.is_empty() {
    toasts.show(
      "Copied {plan.attempts.size} rows. They miss {words.footholds(misses)}.",
      kind: :warning,
    )
  } else {
    toasts.show("Copied {plan.attempts.size} rows. They all land.", kind: :success)
  }
}

view Place(foothold: Size) {
  <button
    class="plain place row-link"
    aria-current={foothold == selection.foothold}
    on.click={selection.select(foothold)}
  >
    <b>"{foothold + 1}"</b>
    " {words.place(bench.current.target_at(foothold))}"
  </button>
}

table verdict(finding: Finding?) -> Str {
  none                => "Not searched yet"
  some(:reachable(_)) => "Within reach"
  some(:unreachable)  => "Out of reach"
  some(:undecided)    => "Undecided"
}

view Ending(plan: Stride, foothold: Size) {
  live turn = plan.turn_to(foothold)

  <span class="ending by-{plan.method.name}">
    <span class="outcome"><Badge outcome={plan.attempts[foothold].outcome}/></span>
    <b class="angles">{words.angles(plan.row(foothold))}</b>
    <span class="turn">
      <span class="muted">"Turn: "</span>"{words.joint_name(@turn.joint)} {@turn.degrees}°"
    </span>
  </span>
}
