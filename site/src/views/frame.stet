// What every screen has around it.
import icons { Icon }
import widgets/toasts
import widgets/tooltips
import ../cards
import ../notebook
import ./help { HelpButton }
import ./links { BuildsLink }
import ./run_form { RunDialog }
import ./transfer { TransferButtons }

pub view Frame(children: view()) {
  live renames = cards.watch_renames(on.rename: links.follow(value))

  <div id="top"></div>
  <div class="shell">
    <header>
      <a class="brand" href="/"><Icon name={icons.timer}/>"Shader Timing Notebook"</a>
      <div class="row">
        <HelpButton/>
        <BuildsLink class="button ghost" aria-label="Builds">
          <Icon name={icons.list_ordered}/><span class="wide-only">"Builds"</span>
        </BuildsLink>
        <TransferButtons/>
        <button class="primary" aria-label="Add a run" on.click={run_form.begin()}>
          <Icon name={icons.plus}/><span class="wide-only">"Add a run"</span>
        </button>
      </div>
    </header>
    <main class="flow" aria-busy={notebook.is_loading}>
      <StorageWarnings/>
      if notebook.has_example { <ExampleNotice/> }
      if not notebook.is_loading { children() }
    </main>
  </div>
  <RunDialog/>
  <toasts.ToastList/>
  <tooltips.Tooltips delay={100ms}/>
}

view StorageWarnings() {
  if notebook.is_unsaved {
    <p class="alert danger">
      "This browser isn't saving the notebook. Export it before you leave."
    </p>
  }
  if notebook.unreadable_count > 0 {
    runs = notebook.unreadable_count.with_noun("saved run", "saved runs")
    <p class="alert warning">"The findings leave out {runs} that couldn't be read."</p>
  }
  if notebook.is_list_unreadable {
    <p class="alert warning">"The findings leave out the build list, which couldn't be read."</p>
  }
}

view ExampleNotice() {
  <aside class="example-notice">
    <p>
      "The notebook holds a made-up example. Open a slowdown and press Simulate to hunt it down."
    </p>
    <button class="small" on.click={notebook.remove_example()}>"Remove the example"</button>
  </aside>
}
