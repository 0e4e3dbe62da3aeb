import test_tabs { css }
import server/scenarios { TestClient }
import ./main { play }
import ./helpers/users { invited, signed_in }

with scenarios

test "only an admin loads the samples, and only into an empty storeroom" with test_tabs {
  play(() => {
    mona = invited("mona", :cataloger)
    expect not mona.open_tab("/").is_visible("Load the samples")
    expect mona.send(Server.samples.load()) fails e and e.kind is :forbidden

    tab = signed_in("admin").open_tab("/")
    tab.click("Load the samples")
    expect tab.count(css("tbody tr")) == 13 and not tab.is_visible("Load the samples")
    expect signed_in("admin").send(Server.samples.load()) fails e
      and e.message == "Samples can't be loaded once there are rulers or chronologies."
  })
}
