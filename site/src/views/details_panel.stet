import extra/data_table { Query }
import widgets/tabs
import ../rules/crossing { Flow }
import ../rules/person { Reason }
import ../state
import ./groups_inside_table { GroupsInsideTable }
import ./jumps { jump_to }
import ./people_table { PeopleTable }
import ./reorgs_table { ReorgsTable }

table Listing | label: Str {
  groups      | "Groups inside"
  people      | "Joiners and leavers"
  reorgs      | "Reorganizations"
}

const everyone = Query { page_size: 10 }

var listing = Listing.groups
var people_query = everyone

// This is outside the list's view, since the selection can change while another tab is showing.
task return_to_first_page {
  restart on state.shown

  @people_query = @people_query.with_page(1)
}

// Back can tick all four reasons too, so this follows the state and not a button.
task drop_other_exits_filter {
  run while not state.has_other_exits

  if @people_query.filter_values("flow").has(Flow.other_exit.name) {
    @people_query = @people_query.with_filter("flow", Flow.other_exit.name, false)
  }
}

pub fn list_people(flow: Flow) { list_only("flow", flow.name) }

pub fn list_exits(reason: Reason) { list_only("reason", reason.name) }

fn list_only(field: Str, value: Str) {
  @listing = :people
  @people_query = everyone.with_filter_value(field, value)
  jump_to(:list)
}

pub view DetailsPanel() {
  <section class="panel" id="details" aria-label="Details" tabindex="-1">
    <tabs.Tabs
      id="listing"
      aria-label="What to list"
      items={Listing.all}
      selected={@listing}
      on.select={@listing = value}
    >
      view label(tab) { {tab.label} }
    </tabs.Tabs>
    <tabs.Panel id="listing">
      match @listing {
        :groups => <GroupsInsideTable/>
        :people => <PeopleTable query={edit @people_query}/>
        :reorgs => <ReorgsTable/>
      }
    </tabs.Panel>
  </section>
}
