import site
import widgets/tooltips
import ./views/globe { Globe }
import ./views/site_map { SiteMap }
import ./views/top_bar { TopBar }

const config = site.Config { base: "./", wasm: ["site/src/picture/shading"] }

view Page() {
  <main class="game dark">
    <TopBar/>
    <Globe/>
    <aside class="guide"><SiteMap/></aside>
    <tooltips.Tooltips/>
  </main>
}
