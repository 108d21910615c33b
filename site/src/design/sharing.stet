// A link carries a plan. Everyone has the same studies, so it carries the plan's results too.
import browser
import icons { Icon }
import router
import widgets/toasts
import ../rules/plan_link
import ./draft

task open_shared_plan {
  text = router.query("plan") else return
  if plan_link.read(text) is some(plan) {
    draft.adopt(plan)
  } else {
    toasts.show("The plan in this link couldn’t be read.", kind: :warning)
  }
}

action copy_link() {
  skip if running

  place = window.location
  link = "{place.origin}{place.pathname}?plan={plan_link.write(draft.plan)}#plan"
  if await Clipboard.write(link) {
    toasts.show("Copied a link to this plan.")
  } else {
    toasts.show("This browser wouldn’t copy the link, which is {link}", duration: 0s)
  }
}

pub view ShareButton() {
  <button class="ghost" on.click={copy_link()}><Icon name={icons.link}/>"Copy link"</button>
}
