import test_tabs { css }
import server/scenarios
import ./main { play }
import ./people { invited }
import ./samples { sample_id, with_samples }

with scenarios

test "a cataloger notes where an object is kept, and nobody else is told" with test_tabs {
  play(() => {
    (id, mona) = (sample_id(with_samples(), 1), invited("mona", :cataloger))
    tab = mona.open_tab("/objects/{id}")
    expect tab.texts(css(".shelf")) == ["Not noted yet"]
    tab.click("Set place")
    tab.type(css("input"), "Bay 4")
    tab.click("Save")
    expect tab.texts(css(".shelf")) == ["Bay 4"]
    expect mona.send(Server.shelves.set(id, Edit.of("", "Bay 5"))) fails e
      and e.code == "changed_elsewhere"

    other = invited("omar", each(:reader, :researcher))
    expect other.send(Server.shelves.of(id)) is none
    expect not other.open_tab("/objects/{id}").is_visible("Set place")
    expect other.send(Server.shelves.set(id, Edit.of("Bay 4", "Bay 5"))) fails e
      and e.kind is :forbidden
  })
}
