import ../figures/wording { people_who }
import ../state
import ./jumps { jump_to }
import ./small_base { Marked }

pub view Headline() {
  <p id="headline" tabindex="-1">
    if state.has_other_exits {
      <small>"Turnover counts only {people_who(state.ticked)}."</small>
    }
    <span>
      for at, phrase in state.headline.phrases key at { <Marked phrase={phrase}/> }
    </span>
    " "
    match state.headline.lead {
      some(:group(group)) => <button class="link" on.click={state.select_group(group)}>
        "Look at {group.label()}"
      </button>
      some(:restatement) => <button class="link" on.click={jump_to(:causes)}>
        "See the causes"
      </button>
      none => {}
    }
  </p>
}
