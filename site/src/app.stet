import site
import ./state/library
import ./views/strip { Strip, ZoomControls }

const config = site.Config { base: "./" }

view Page() {
  <div class="app">
    <header class="masthead"><h1>"Untangle the Club Chat"</h1><p>{library.name}</p></header>
    <main class="stage"><div class="toolbar"><ZoomControls/></div><Strip/></main>
  </div>
}
