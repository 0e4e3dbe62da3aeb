// Entering and editing rulers and chronologies.
import calls { Edit, Seen }
import server/scenarios { TestClient }
import ../../share/dating { Reign, ReignLength, YearNumber }
import ../../share/texts { ShortName }
import ../chronologies { Source }
import ../pasting { PastedText }
import ../reigns
import ../rulers { RulerDetails }

pub fn add_rulers(client: TestClient, ruler_names: [Str]) {
  for name in ruler_names { client.send(Server.rulers.add(name, RulerDetails {})) }
}

pub fn spellings_of_ay(client: TestClient) -> List<Text> {
  (client.send(Server.rulers.list()).first_where(it => it.name == "Ay")
    else panic("he's a sample")).details.spellings
}

pub fn respell_ay(client: TestClient, spellings: List<Text>) {
  was = RulerDetails { dynasty: "Dynasty 18", spellings: spellings_of_ay(client) }
  _ = client.send(Server.rulers.update("Ay", Edit.of(was, RulerDetails { ..was, spellings })))
}

// Each reign is a ruler, a starting year BCE and a length. Returns the chronology's id.
pub fn add_chronology(
  client: TestClient,
  name: ShortName,
  all_reigns: [(Str, YearNumber, ReignLength)],
) -> Text {
  id = client.send(Server.chronologies.add(Source { name }, none))
  for (ruler, start, length) in all_reigns {
    client.send(Server.reigns.add(id, ruler, Reign { start, length }))
  }

  id
}

pub fn paste(client: TestClient, id: Str, text: PastedText) {
  client.send(Server.pasting.save(id, text, Seen.of(client.send(Server.pasting.preview(id, text)))))
}
