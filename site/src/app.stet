// The page: a map of the river, between two bars.
import ./page/bottom_bar { BottomBar }
import ./page/game
import ./page/map { RiverMap }
import ./page/press
import ./page/signposts
import ./page/tips { Tips }
import ./page/toast { Toast }
import ./page/top_bar { TopBar }

// Whatever control asks for it, nothing is enlarged or dredged unless its price has been found on
// the screen.
claim before game.enlarge(site) { signposts.shows_price(site) returned true }
claim before game.dredge(site) { signposts.shows_price(site) returned true }

view Page() {
  <main
    class="dark"
    on.keydown.escape={press.call_off()}
    on.pointerdown={press.land_anywhere(event)}
  >
    <TopBar/>
    <RiverMap/>
    <BottomBar/>
    <Toast/>
    <Tips/>
  </main>
}
