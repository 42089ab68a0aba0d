import widgets/toasts
import widgets/tooltips
import ./pressing/dragging
import ./pressing/typing
import ./state/bench
import ./state/copier { BrowserCopier, Copier }
import ./state/keys
import ./state/selection
import ./views/chart { Chart }
import ./views/editor { Editor }
import ./views/guide { Guide }
import ./views/masthead { Masthead }
import ./views/panel { Panel }
import ./views/reach_report { ReachReport }
import ./views/readout
import ./views/stride_table { StrideTable }
import ./views/transport { Transport }

with Copier = BrowserCopier {}

// Only two actions copy anything, so their claims cover all that's copied.
claim never uses Copier except [readout.copy_angles, stride_table.copy_stride]
claim never uses Clipboard except [Copier.write]

view Page() {
  <typing.Surface
    class="page"
    on.keydown={keys.press(event)}
    on.keydown.escape={dragging.call_off()}
  >
    <Masthead/>
    <main>
      <Transport/>
      <div class="panels">
        for run in selection.attempts key run.method { <Panel run={run}/> }
      </div>
      <ReachReport/>
    </main>
    <Editor/>
    <div class="appendix">
      if bench.has_several { <StrideTable/> }
      <Chart/>
      <Guide/>
    </div>
    <toasts.ToastList/>
    <tooltips.Tooltips/>
  </typing.Surface>
}
