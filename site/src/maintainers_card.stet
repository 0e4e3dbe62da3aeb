// Who maintains a chronology.
import avatar { Avatar }
import icons { Icon }
import widgets/dialog
import widgets/menus
import ../../src/maintainers { Maintainer, Team }

pub view MaintainersCard(id: Str, team: Team) {
  <section class="card">
    <h2>"Maintained by"</h2>
    <ul class="list maintainers">
      for person in team.maintainers {
        <MaintainerRow
          id={id}
          person={person}
          may_remove={team.may_choose and team.maintainers.size > 1}
        />
      }
    </ul>
    if not team.candidates.is_empty() {
      <menus.Menu>
        view label() { <Icon name={icons.user_plus}/>"Add a maintainer" }
        for person in team.candidates {
          <menus.MenuItem on.click={await Server.maintainers.add(id, person.id)}>
            {person.name}
          </menus.MenuItem>
        }
      </menus.Menu>
    }
  </section>
}

view MaintainerRow(id: Str, person: Maintainer, may_remove: Bool) {
  <li>
    <Avatar name={person.name}/>
    <div>
      <span>{person.name}</span>
      if not person.is_active { <small>"Can no longer edit"</small> }
    </div>
    if may_remove {
      <button
        class="ghost icon small"
        aria-label="Remove {person.name}"
        on.click={
          if await dialog.confirm("Remove {person.name} as a maintainer?", accept: "Remove") {
            await Server.maintainers.remove(id, person.id)
          }
        }
      >
        <Icon name={icons.x}/>
      </button>
    }
  </li>
}
