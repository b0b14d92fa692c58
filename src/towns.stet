// Staff add the towns that the maker serves.
import json { Json }
import sql { Row }
import server/db { Tx }
import server/http { Created, Staff }
import server/row
import server/verbs { Verbs }
import ./access
import ./names { Name }

pub fn add_routes(edit router: http.Router<Text>) { router.change("POST /towns", add_town) }

data NewTown is Json { name: Name }
data Added is Json, Row { id: Int }

fn add_town(staff: Staff<Text>, edit tx: Tx, new: NewTown) -> Created<Added> {
  Created(
    row.required(
      tx.execute_one<Added>(
        "insert into {access.towns_for_staff(staff)} (name) values ({new.name}) returning id"
      )
    )
  )
}
