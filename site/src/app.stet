// The page: a map of the river, between two bars.
import widgets/toasts { ToastList }
import widgets/tooltips { Tooltips }
import ./page/bottom_bar { BottomBar }
import ./page/map { RiverMap }
import ./page/sketch
import ./page/top_bar { TopBar }

view Page() {
  <main class="dark" on.keydown.escape={sketch.cancel()}>
    <TopBar/>
    <RiverMap/>
    <BottomBar/>
    <ToastList/>
    <Tooltips/>
  </main>
}
