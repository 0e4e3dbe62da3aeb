import test_tabs { css }
import extra/data_table { Query }
import server/scenarios { TestClient }
import ./catalog
import ./main { play }
import ./helpers/users { invited, signed_in }

with scenarios

pub fn sample_id(client: TestClient, number: Int) -> Text {
  rows = client.send(Server.catalog.page(Query {})).found.rows
  copy (rows.first_where(it => it.number == "Sample {number}") else panic("not a sample")).id
}

test "only an admin loads the samples, and only into an empty storeroom" with test_tabs {
  play(() => {
    mona = invited("mona", :cataloger)
    expect not mona.open_tab("/").is_visible("Load the samples")
    expect mona.send(Server.samples.load()) fails e and e.kind is :forbidden

    tab = signed_in("admin").open_tab("/")
    tab.click("Load the samples")
    expect tab.count(css("tbody tr")) == 13 and not tab.is_visible("Load the samples")
    expect signed_in("admin").send(Server.samples.load()) fails e
      and e.message == "Samples can't be loaded once there are rulers or chronologies."
  })
}
