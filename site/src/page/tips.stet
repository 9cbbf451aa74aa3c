// The tips. A tooltip copies a control's `data-tip` as it appears, so it's taken down once no
// control says that any more.
import browser
import widgets/tooltips { Tooltips }

pub view Tips() {
  var takedowns = 0

  fn take_down_if_stale() {
    shown = document.query_selector("[role=tooltip]")?.text_content else return
    controls = document.query_selector_all("[data-tip]")
    if controls.all(control => control.get_attribute("data-tip") != shown) { @takedowns += 1 }
  }

  task watch {
    MutationObserver(_ => take_down_if_stale())
      .observe(document, attribute_filter: ["data-tip"], child_list: true, subtree: true)
  }

  <Tooltips key={@takedowns}/>
}
