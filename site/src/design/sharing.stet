// A link carries a plan. Everyone has the same studies, so it carries the plan's results too.
import browser
import icons { Icon }
import router
import widgets/toasts
import ../rules/plan_link
import ./draft
import ./knobs

task open_shared_plan {
  text = router.query("plan") else return
  if plan_link.read(text) is some(plan) {
    draft.open_with(plan)
  } else {
    toasts.show("The plan in this link couldn’t be read.", kind: :warning)
  }
}

// The address follows the board, so that a reload doesn't lose her plan. Back may bring up an older
// address, which is then brought up to date too.
task keep_plan_in_address {
  run while knobs.grip is none
  restart on draft.plan, router.url

  after_reload = plan_link.read(router.query("plan") else "") else draft.first_plan
  if after_reload == draft.plan { return }

  // A change of address straight after Back would stop the page from returning to where she was.
  if router.arrival == :back_forward { _ = await Window.next_frame() }
  (text, fragment) = (plan_link.write(draft.plan), router.fragment())
  router.replace(if fragment.is_empty() { "?plan={text}" } else { "?plan={text}#{fragment}" })
}

action copy_link() {
  skip if running

  place = window.location
  link = "{place.origin}{place.pathname}?plan={plan_link.write(draft.plan)}#plan"
  if await Clipboard.write(link) {
    toasts.show("Copied a link to this plan.")
  } else {
    toasts.show("This browser wouldn’t copy the link, which is {link}", duration: 0s)
  }
}

pub view ShareButton() {
  <button class="ghost" on.click={copy_link()}><Icon name={icons.link}/>"Copy link"</button>
}
