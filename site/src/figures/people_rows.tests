import ../rules/small_company

test "each row says where someone came from and went, on the chart of the day" {
  scope = Scope { history: small_company.history(), group: :division(:commercial) }
  listed = rows(scope, small_company.people(), Period { eve: 0, last: 100 })
  expect as_csv(listed).lines()[1..] == [
    "0,Ada,1970-02-01,Transfers out,Commercial › Marketing › Events,Technology › Software › Web,1.2",
    "2,Cam,1970-02-20,Redrawn in,Customers › Support › Live chat,Commercial › Support › Live chat,0.4",
    "3,Dee,1970-03-02,Hires,New hire,Commercial › Brand › Press,0.0",
    "3,Dee,1970-04-01,Departures,Commercial › Marketing › Press,Dismissed,0.1",
  ]
}
