import widgets/dialog
import ../figures/career
import ../figures/wording { people_who }
import ../rules/calendar
import ../rules/person { Person }
import ../rules/service
import ../selection { months_label }
import ../state

pub view CareerDialog(person: Person, on.close) {
  live events = career.events(state.shown_scope, person, state.period)
  live served = service.bands_label(state.bands.first, state.bands.last)

  <dialog.Dialog aria-label={person.name} on.close={on.close()}>
    <h2>"{person.name} " <span class="muted">"Id {person.id}"</span></h2>
    <p class="note">
      "What each step counts as for {state.group.label()} ({state.shown_basis.lower_ascii()}), "
      "in {months_label(state.months)}, with service of {@served}."
      if state.has_other_exits { " Departures are only {people_who(state.ticked)}." }
    </p>
    <ol>
      for index, step in @events key index {
        <li>
          <time>{calendar.day_label(step.day)}</time>
          <div><b>{step.title}</b><small class="muted">{step.place}</small></div>
          if step.flow is some(flow) {
            <span><i class="swatch flow-{flow.name}"></i>{flow.label}</span>
          } else {
            <span class="muted">"Not counted"</span>
          }
        </li>
      }
    </ol>
    <footer><button on.click={on.close()}>"Close"</button></footer>
  </dialog.Dialog>
}
