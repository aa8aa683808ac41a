import site
import widgets/toasts
import widgets/tooltips
import ./state/selection
import ./views/globe { Globe }
import ./views/site_map { SiteMap }
import ./views/site_panel { SitePanel }
import ./views/top_bar { TopBar }

const config = site.Config { base: "./", wasm: ["site/src/picture/shading"] }

view Page() {
  <main class="game dark">
    <TopBar/>
    <Globe/>
    <aside class="guide"><SiteMap/></aside>
    <aside class="panel"><SitePanel site={selection.site}/></aside>
    <toasts.ToastList/>
    <tooltips.Tooltips/>
  </main>
}
