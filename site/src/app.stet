// The page: a map of the river, between two bars.
import widgets/toasts { ToastList }
import widgets/tooltips { Tooltips }
import ./page/map { RiverMap }
import ./page/top_bar { TopBar }

view Page() {
  <main class="dark">
    <TopBar/>
    <RiverMap/>
    <ToastList/>
    <Tooltips/>
  </main>
}
