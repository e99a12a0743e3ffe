// The units that the company is made of. People work in teams, and a reorganization never breaks
// a team up. That's what lets the past be restated without guessing where anyone would have gone.

pub table Division | label: Str {
  technology       | "Technology"
  commercial       | "Commercial"
  customers        | "Customers"
  operations       | "Operations"
  corporate        | "Corporate"
}

// `first_division` is a department's parent before any reorganization. Data, Enterprise and
// Sourcing have no teams until a split gives them some.
pub table Department | label: Str   | first_division: Division {
  software           | "Software"   | :technology
  data_science       | "Data"       | :technology
  hardware           | "Hardware"   | :technology
  design             | "Design"     | :technology
  systems            | "IT"         | :technology
  sales              | "Sales"      | :commercial
  enterprise         | "Enterprise" | :commercial
  marketing          | "Marketing"  | :commercial
  brand              | "Brand"      | :commercial
  support            | "Support"    | :customers
  field              | "Field"      | :customers
  training           | "Training"   | :customers
  factory            | "Factory"    | :operations
  logistics          | "Logistics"  | :operations
  sourcing           | "Sourcing"   | :operations
  quality            | "Quality"    | :operations
  finance            | "Finance"    | :corporate
  personnel          | "Personnel"  | :corporate
  legal              | "Legal"      | :corporate
  facilities         | "Facilities" | :corporate
}

// `usual_size` is about how many people an invented company starts the team with.
pub table Team | label: Str     | first_department: Department | usual_size: Int {
  web          | "Web"          | :software                    | 26
  mobile       | "Mobile"       | :software                    | 20
  cloud        | "Cloud"        | :software                    | 24
  analytics    | "Analytics"    | :software                    | 18
  vision       | "Vision"       | :software                    | 14
  mechanical   | "Mechanical"   | :hardware                    | 22
  electronics  | "Electronics"  | :hardware                    | 20
  firmware     | "Firmware"     | :hardware                    | 16
  research     | "Research"     | :design                      | 12
  interfaces   | "Interfaces"   | :design                      | 16
  helpdesk     | "Helpdesk"     | :systems                     | 20
  networks     | "Networks"     | :systems                     | 16
  retail       | "Retail"       | :sales                       | 38
  telesales    | "Telesales"    | :sales                       | 28
  key_accounts | "Key accounts" | :sales                       | 22
  partners     | "Partners"     | :sales                       | 16
  campaigns    | "Campaigns"    | :marketing                   | 20
  events       | "Events"       | :marketing                   | 12
  studio       | "Studio"       | :brand                       | 16
  press        | "Press"        | :brand                       | 10
  call_center  | "Call center"  | :support                     | 48
  live_chat    | "Live chat"    | :support                     | 28
  escalations  | "Escalations"  | :support                     | 16
  installers   | "Installers"   | :field                       | 36
  repairs      | "Repairs"      | :field                       | 30
  courses      | "Courses"      | :training                    | 16
  manuals      | "Manuals"      | :training                    | 10
  assembly     | "Assembly"     | :factory                     | 52
  machining    | "Machining"    | :factory                     | 30
  packing      | "Packing"      | :factory                     | 22
  warehouse    | "Warehouse"    | :logistics                   | 34
  transport    | "Transport"    | :logistics                   | 20
  buying       | "Buying"       | :logistics                   | 14
  planning     | "Planning"     | :logistics                   | 12
  inspection   | "Inspection"   | :quality                     | 18
  test_lab     | "Test lab"     | :quality                     | 14
  accounting   | "Accounting"   | :finance                     | 20
  billing      | "Billing"      | :finance                     | 16
  recruiting   | "Recruiting"   | :personnel                   | 14
  payroll      | "Payroll"      | :personnel                   | 12
  contracts    | "Contracts"    | :legal                       | 12
  compliance   | "Compliance"   | :legal                       | 10
  buildings    | "Buildings"    | :facilities                  | 16
  catering     | "Catering"     | :facilities                  | 16
}

// Anything that an analyst can select.
pub type Group = company | division(Division) | department(Department) | team(Team)

pub const all_divisions: List<Group> = Division.all.map(division => Group.division(division))
pub const all_departments: List<Group> = Department.all.map(it => Group.department(it))
pub const all_teams: List<Group> = Team.all.map(team => Group.team(team))

pub const all_groups: List<Group> =
  [Group.company].list() + all_divisions + all_departments + all_teams

pub fn Group.label(self) -> Text {
  match self {
    :company => "Company"
    :division(division) => division.label
    :department(department) => department.label
    :team(team) => team.label
  }
}

pub fn Group.kind(self) -> Text {
  match self {
    :company => "everyone"
    :division(_) => "division"
    :department(_) => "department"
    :team(_) => "team"
  }
}

// A group is known by its label in lists and in the address.
expect Set.of(all_groups.map(group => group.label())).size == all_groups.size

pub proof fn is_listed_once(group: Group) { claim all_groups.count(it => it == group) == 1 }
