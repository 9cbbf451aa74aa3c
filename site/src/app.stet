// The page: a map of the river, between two bars.
import ./page/map { RiverMap }
import ./page/top_bar { TopBar }

view Page() {
  <main class="dark">
    <TopBar/>
    <RiverMap/>
  </main>
}
