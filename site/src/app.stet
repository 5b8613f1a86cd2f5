// The page's screens are in views/, its saved state is in notebook.stet, and its rules are in
// rules/.
import calls { CallError }
import ./rules/history { Subject }
import ./views/builds_screen { BuildsScreen }
import ./views/frame { Frame }
import ./views/history_screen { HistoryScreen }
import ./views/overview { Overview }

// A screen is named in the query and not the path, so that any host of plain files can serve it.
view Home(scene: Text = "", card: Text = "", screen: Text = "") at "/" in Frame {
  task start_at_the_top {
    restart on scene, card, screen

    Window.scroll_into_view("top")
  }

  if screen == "builds" {
    <BuildsScreen/>
  } else if scene == "" or card == "" {
    <Overview/>
  } else {
    <HistoryScreen key={(scene, card)} subject={Subject { scene, card }}/>
  }
}

view NotFound(error: CallError) at else in Frame {
  <title>"Shader Timing Notebook"</title>
  <h1>{error.message}</h1>
  <p><a href="/">"All histories"</a></p>
}
