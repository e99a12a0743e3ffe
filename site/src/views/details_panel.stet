import extra/data_table { Query }
import widgets/tabs
import ../rules/crossing { Flow }
import ./parts_table { PartsTable }
import ./people_table { PeopleTable }
import ./reorgs_table { ReorgsTable }

table Listing | label: Str {
  groups      | "Groups inside"
  people      | "Joiners and leavers"
  reorgs      | "Reorganizations"
}

const everyone = Query { page_size: 10 }

var listing = Listing.groups
var people_query = everyone

pub fn list_people(flow: Flow) {
  @listing = :people
  @people_query = everyone.with_filter_value("flow", flow.name)
  Window.focus("details")
  Window.scroll_into_view("details")
}

pub view DetailsPanel() {
  <section class="panel" id="details" aria-label="Details" tabindex="-1">
    <tabs.Tabs
      id="listing"
      aria-label="What to list"
      items={Listing.all}
      selected={@listing}
      on.select={@listing = value}
    >
      view label(tab) { {tab.label} }
    </tabs.Tabs>
    <tabs.Panel id="listing">
      match @listing {
        :groups => <PartsTable/>
        :people => <PeopleTable query={edit @people_query}/>
        :reorgs => <ReorgsTable/>
      }
    </tabs.Panel>
  </section>
}
