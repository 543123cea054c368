// Tells the coach about what happened to their matches without their asking.
import widgets/toasts
import ../rules/save { Clash }

// A notice stays until it's dismissed if the coach may have been in another tab when it came.
const until_dismissed = 0s

pub fn match_was_started(name: Str) { toasts.show("Started a new match, “{name}”.") }

pub fn match_was_lost(opened_instead: Str) {
  toasts.show(
    "Your open match is gone, probably deleted in another tab, so “{opened_instead}” was opened.",
    duration: until_dismissed,
  )
}

pub fn changes_clashed(clash: Clash) {
  toasts.show(clash.notice(), kind: :warning, duration: until_dismissed)
}
