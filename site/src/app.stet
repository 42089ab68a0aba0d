import widgets/toasts
import widgets/tooltips
import ./rules/examples { Example }
import ./state/bench
import ./state/dragging
import ./views/chart { Chart }
import ./views/editor { Editor }
import ./views/panel { Panel }
import ./views/reach_report { ReachReport }
import ./views/transport { Transport }

view Page() {
  <div class="page" on.keydown.escape={dragging.call_off()}>
    <header class="masthead">
      <hgroup>
        <h1>"Reaching for a Foothold"</h1>
        <p>"Watch two ways of aiming a robot’s leg, and see what stalls them."</p>
      </hgroup>
      <Examples/>
    </header>
    <main>
      <Transport/>
      <div class="panels">
        for run in bench.attempts key run.method { <Panel run={run}/> }
      </div>
      <ReachReport/>
      <Chart/>
    </main>
    <Editor/>
    <toasts.ToastList/>
    <tooltips.Tooltips/>
  </div>
}

view Examples() {
  <div class="examples" role="group" aria-label="Examples">
    for example in Example.all {
      <button
        class="small"
        aria-pressed={bench.current == example.setup()}
        on.click={bench.apply(example.setup())}
      >
        {example.title}
      </button>
    }
  </div>
}
