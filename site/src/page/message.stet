// What the page tells the watcher. Words that give a size or a price are worked out from the
// company as it is now, so they can't be out of date.
import ../rules/tow { Site }
import ../traffic/company { Company, Purchase }
import ../traffic/river { places }

pub type Message =
  | plain(Text)
  | success(Text)
  | held(Site)
  | undone(Purchase)
  | too_dear(price: Int)

// This is none if the message is no longer true.
pub fn Message.words(self, company: Company) -> Text? {
  match self {
    :plain(text) | :success(text) => text
    :held(site) if company.traffic.works.is_held(site) =>
      "{places[site].name} is enlarged, but the Drought holds it to 3×3 until it's dredged."
    :undone(purchase) if company.undoable?.site != purchase.site => {
      work = if purchase.work == :dredging { "dredging" } else { "enlargement" }
      "{places[purchase.site].name}'s {work} is undone, and {purchase.paid} tolls are back."
    }
    :too_dear(price) if price > company.tolls() => {
      shortfall = (price - company.tolls()).with_noun("more toll", "more tolls")
      "You need {shortfall}. Each delivery earns one."
    }
    :held(_) | :undone(_) | :too_dear(_) => none
  }
}
