import ../figures/finding
import ../state

pub view Headline() {
  live found = if state.group == :company {
    finding.about_company(state.parts)
  } else {
    finding.about_group(state.group, state.history, state.bridge_then, state.bridge_today)
  }

  <p id="headline" tabindex="-1">
    <span>{@found.words}</span>
    " "
    match @found.lead {
      some(:group(group)) => <button class="link" on.click={state.select_group(group)}>
        "Look at {group.label()}"
      </button>
      some(:restatement) => <button class="link" on.click={Window.scroll_into_view("restatement")}>
        "See the causes"
      </button>
      none => {}
    }
  </p>
}
