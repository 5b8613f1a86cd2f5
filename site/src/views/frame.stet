// What every screen has around it.
import icons { Icon }
import widgets/toasts
import widgets/tooltips
import ../notebook
import ./run_form { RunDialog }
import ./transfer { TransferButtons }

pub view Frame(children: view()) {
  <div id="top"></div>
  <div class="shell">
    <header>
      <a class="brand" href="/"><Icon name={icons.timer}/>"Shader Timing Notebook"</a>
      <div class="row">
        <TransferButtons/>
        <button class="primary" on.click={run_form.begin()}>
          <Icon name={icons.plus}/>"Add a run"
        </button>
      </div>
    </header>
    <main class="flow" aria-busy={notebook.is_loading}>
      if notebook.has_example { <ExampleNotice/> }
      if not notebook.is_loading { children() }
    </main>
  </div>
  <RunDialog/>
  <toasts.ToastList/>
  <tooltips.Tooltips delay={100ms}/>
}

view ExampleNotice() {
  <aside class="example-notice">
    <p>
      "The notebook holds a made-up example. Open a slowdown and press Simulate to hunt it down."
    </p>
    <button class="small" on.click={notebook.remove_example()}>"Remove the example"</button>
  </aside>
}
