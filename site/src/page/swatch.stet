// A dock's color, as the signs and the bars show it.
import icons { Icon }
import ../rules/tow { Site }
import ../traffic/river { places }

pub view Swatch(dock: Site) {
  color = places[dock].color

  <span
    class="swatch"
    style.background-color="rgb({color >> 16} {(color >> 8) & 255} {color & 255})"
  ></span>
}

// It takes the same room as a swatch, so no sign grows when its dock is the market.
pub view MarketStar(dock: Site) {
  color = places[dock].color

  <span class="swatch star" style.color="rgb({color >> 16} {(color >> 8) & 255} {color & 255})">
    <Icon name={icons.star}/>
  </span>
}
