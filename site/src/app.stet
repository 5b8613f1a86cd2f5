// The page's screens are in views/, its saved state is in notebook.stet, and its rules are in
// rules/.
import calls { CallError }
import ./views/frame { Frame }
import ./views/overview

view NotFound(error: CallError) at else in Frame {
  <title>"Shader Timing Notebook"</title>
  <h1>{error.message}</h1>
  <p><a href="/">"All histories"</a></p>
}
