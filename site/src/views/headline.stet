import ../figures/wording { people_who }
import ../state
import ./small_base { Marked }
import ./toolbar

fn show_causes() {
  toolbar.leave_room_above("restatement")
  Window.scroll_into_view("restatement")
}

pub view Headline() {
  <p id="headline" tabindex="-1">
    if state.has_other_exits {
      <small>"Turnover counts only {people_who(state.ticked)}."</small>
    }
    <span>
      for at, phrase in state.headline.phrases key at { <Marked phrase={phrase}/> }
    </span>
    " "
    match state.headline.lead {
      some(:group(group)) => <button class="link" on.click={state.select_group(group)}>
        "Look at {group.label()}"
      </button>
      some(:restatement) => <button class="link" on.click={show_causes()}>"See the causes"</button>
      none => {}
    }
  </p>
}
